import ./ring { slot_count }
import ./units { to_days }

test "every preset has a voice, and a tune that fits the ring" {
  for preset in Preset.all {
    expect preset.tune().size <= slot_count
    expect preset.piece().system.voices().size == preset.planets().size - 1
  }
}

// The real Mars turns on 10 January and 1 April 2027, and Jupiter goes forward again on 13 April.
// Their orbits aren't quite circles, so the dates can't be exact.
test "our own sky has 2027's reversals to within a week" {
  [_, _, mars, jupiter] = Preset.almanac.piece().system.voices() else panic("there are four")
  expect to_days(mars.track.next_stretch(0).start).is_near(9.0, 7.0)
  expect to_days(mars.track.next_stretch(0).end).is_near(90.0, 7.0)
  expect to_days(jupiter.track.next_stretch(0).end).is_near(102.0, 7.0)
}
