import ./crossing { crossings }
import ./orbit { Point, Radius, max_radius, min_radius, polar }
import ./passage { farthest_day }
import ./ring { Ring }
import ./units { degree, ticks_per_day, to_degrees }

const earth = Orbit { radius: 100, phase: 0 }
const mars = Orbit { radius: 152, phase: 0 }

// This is positive while the planet goes forward. It uses only positions and velocities.
fn turning(home: Orbit, planet: Orbit, day: F64) -> F64 {
  line = planet.position(day).minus(home.position(day))
  drift = velocity(planet, day).minus(velocity(home, day))
  line.x * drift.y - line.y * drift.x
}

fn velocity(orbit: Orbit, day: F64) -> Point {
  polar(orbit.distance() / orbit.year(), orbit.longitude(day) + 90.0)
}

// The claims about crossings rest on this, and a real standstill hardly ever falls on a slot.
test "a note exactly at a standstill sounds once, as the planet arrives" {
  track = track_from(earth, mars) else panic("the orbits differ")
  stretch = track.leg(0)
  expect [-1, 0].filter(number => track.leg(number).has_angle(stretch.from)) == [-1]
  expect [0, 1].filter(number => track.leg(number).has_angle(stretch.to)) == [0]
}

test "Mars backs up 16 degrees in 73 days, as Earth overtakes it" {
  track = track_from(earth, mars) else panic("the orbits differ")
  stretch = track.next_stretch(0)
  expect to_days(stretch.end - stretch.start).round() == 73.0
  expect to_degrees(stretch.from - stretch.to).round() == 16.0
  expect stretch.start == -stretch.end
  expect track.stretches(0, 1600 * ticks_per_day).map(leg => leg.start / ticks_per_day)
    == [-36, 746, 1530]
  expect track.next_stretch(stretch.start) == stretch
  expect track.next_stretch(stretch.end) == stretch
  expect track.next_stretch(stretch.end + 1).start / ticks_per_day == 746
}

test "every two radii have a track, so backward stretches never overlap" {
  for inner in min_radius..=max_radius {
    for outer in inner..=max_radius {
      track =
        track_from(Orbit { radius: inner, phase: 0 }, Orbit { radius: outer, phase: 359 * degree })
      expect (track is none) == (inner == outer)
    }
  }
}

test "the planet really turns round at each end of a stretch" (
  home: Orbit,
  planet: Orbit,
  day: i16,
) {
  track = track_from(home, planet) else return
  stretch = track.next_stretch(Int(day) * ticks_per_day)
  (first_day, last_day) = (to_days(stretch.start), to_days(stretch.end))
  expect turning(home, planet, first_day - 0.01) > 0.0 > turning(home, planet, first_day + 0.01)
  expect turning(home, planet, last_day - 0.01) < 0.0 < turning(home, planet, last_day + 0.01)
}

test "the heading is the way that the planet really moves" (home: Orbit, planet: Orbit, day: i16) {
  track = track_from(home, planet) else return
  is_forward = track.leg(track.leg_number_at(Int(day) * ticks_per_day)).heading() == :forward
  expect is_forward == (turning(home, planet, F64(day)) > 0.0)
}

// Returns the planet's direction at the standstill within a day of `near`, without using any legs.
fn standstill(home: Orbit, planet: Orbit, near: F64) -> F64 {
  var early = near - 1.0, late = near + 1.0
  was_forward = turning(home, planet, early) > 0.0
  expect (turning(home, planet, late) > 0.0) != was_forward
  for _ in 0..40 {
    middle = (early + late) / 2.0
    if (turning(home, planet, middle) > 0.0) == was_forward {
      early = middle
    } else {
      late = middle
    }
  }

  planet.position(early).minus(home.position(early)).direction()
}

test "on any day, a note 0.0001° inside a stretch is crossed three times, and one outside once" (
  home: Orbit,
  planet: Orbit,
  days_nearer: u16,
) {
  time = each(-1, 0, 1) * (farthest_day - Int(days_nearer)) * ticks_per_day
  stretch = (track_from(home, planet) else return).next_stretch(time)
  var ring = Ring()
  ring.pin_tune(0, "0")
  for (end, inward) in [(stretch.start, -0.0001), (stretch.end, 0.0001)] {
    direction = standstill(home, planet, to_days(end))
    for is_inside in [true, false] {
      // Turning the whole system brings the standstill beside the note, on the same day.
      turn = to_angle(-direction - (if is_inside { inward } else { -inward }))
      (watcher, watched) = (home.turned(turn), planet.turned(turn))
      track = track_from(watcher, watched) else panic("the orbits differ")
      back = track.leg_number_at((stretch.start + stretch.end) / 2)
      notes = crossings(track, ring, track.leg(back - 1).start, track.leg(back + 1).end)
        .filter(note => (3 * note.mark * degree - track.leg(back).from).abs() < 90 * degree)
      expect notes.map(note => note.heading.name).join(" ")
        == (if is_inside { "forward backward forward" } else { "forward" })
      for note in notes {
        day = to_days(note.time)
        expect watched.position(day).minus(watcher.position(day)).direction().is_near(0.0, 0.00001)
      }
    }
  }
}
