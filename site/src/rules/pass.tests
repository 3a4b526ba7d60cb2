import ./crossing { crossings }
import ./orbit { Orbit }
import ./samples { full_ring }
import ./track { track_from }
import ./units { ticks_per_day }

test "a pass plays its phrase on, back and on, and nothing else" (
  home: Orbit,
  planet: Orbit,
  day: i16,
) {
  track = track_from(home, planet) else return
  ring = full_ring()
  pass = pass_at(track, Int(day) * ticks_per_day)
  phrase = pass.phrase(ring)
  expect 1 <= phrase.size <= 6 and Int(day) * ticks_per_day <= pass.leaves
  expect crossings(track, ring, pass.enters, pass.leaves).map(c => c.pitch)
    == phrase + phrase.reversed() + phrase
}

test "a new phrase fills just the stretch, and differs from the last" (home: Orbit, planet: Orbit) {
  pass = pass_at(track_from(home, planet) else return, 0)
  var ring = Ring()
  for _ in 0..8 {
    before = pass.phrase(ring)
    pass.pin_next_phrase(edit ring)
    expect pass.phrase(ring) != before
    expect ring.notes().size == marks_inside(pass.stretch).size
  }
}
