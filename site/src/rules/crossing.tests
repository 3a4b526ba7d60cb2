import ./orbit { Orbit }
import ./ring { slot_count, slot_of }
import ./samples { full_ring }
import ./track { track_from }
import ./units { ticks_per_day, to_days }

fn direction_from(home: Orbit, planet: Orbit, day: F64) -> F64 {
  planet.position(day).minus(home.position(day)).direction().floor_mod(360.0)
}

// This slow model knows nothing of legs. It looks at the sky fifty times a day, and notes each slot
// that the planet has passed.
fn watch(home: Orbit, planet: Orbit, days: Int) -> List<(Int, Heading)> {
  var seen = List<(Int, Heading)>()
  for step in 0..days * 50 {
    was = (direction_from(home, planet, F64(step) / 50.0) / 3.0).floor().to_int_clamped()
    now = (direction_from(home, planet, F64(step + 1) / 50.0) / 3.0).floor().to_int_clamped()
    if now == (was + 1) % slot_count { seen.push((now, :forward)) }
    if was == (now + 1) % slot_count { seen.push((was, :backward)) }
  }

  seen
}

test "Mars plays a phrase forward, backward and forward again" {
  track = track_from(Orbit { radius: 100, phase: 0 }, Orbit { radius: 152, phase: 0 })
    else panic("the orbits differ")

  // The stretch runs from 8 degrees back to -8, so the first and last notes are outside it.
  var ring = Ring()
  ring.pin_tune(-3, "0123456")
  heard = crossings(track, ring, -200 * ticks_per_day, 200 * ticks_per_day)
  expect heard.map(c => "{c.pitch}").join("") == "012345" + "54321" + "123456"
  expect heard.filter(c => c.heading == :backward).map(c => c.pitch) == [5, 4, 3, 2, 1]
}

test "the crossings are those that a patient watcher would see" {
  home = Orbit { radius: each(30, 100, 550), phase: 12_345_678 }
  planet = Orbit { radius: each(35, 72, 115, 400), phase: each(1_000_000, 200_000_000) }
  track = track_from(home, planet) else panic("the orbits differ")
  heard = crossings(track, full_ring(), 0, 900 * ticks_per_day)
  expect heard.map(c => (Int(slot_of(c.mark)), c.heading)) == watch(home, planet, 900)
}

test "a note sounds when it's in line with home and the planet" (
  home: Orbit,
  planet: Orbit,
  day: i16,
) {
  track = track_from(home, planet) else return
  var ring = Ring()
  ring.pin_tune(Int(day), "123")
  start = Int(day) * ticks_per_day
  for crossing in crossings(track, ring, start, start + 5000 * ticks_per_day) {
    miss = direction_from(home, planet, to_days(crossing.time)) - 3.0 * F64(crossing.mark)
    expect (miss + 180.0).floor_mod(360.0).is_near(180.0, 0.01)
  }
}
