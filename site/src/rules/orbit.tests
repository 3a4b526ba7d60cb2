import ./units { degree }

const earth = Orbit { radius: 100, phase: 0 }

fn is_same_direction(a: F64, b: F64) -> Bool {
  (a - b + 180.0).floor_mod(360.0).is_near(180.0, 1e-5)
}

test "a planet four times as far out takes eight times as long" {
  expect Orbit { radius: 400, phase: 0 }.year().is_near(8.0 * 365.256, 1e-9)
}

test "a planet is seen from home, and not from the Sun" {
  // Home is at (3, 0) and the planet at (0, 4).
  home = Orbit { radius: 300, phase: 0 }
  planet = Orbit { radius: 400, phase: 90 * degree }
  expect is_same_direction(Sightline(home, planet).direction(0.0), 126.869898)
  expect is_same_direction(Sightline(planet, home).direction(0.0), 306.869898)
}

test "the direction is that of the line between the two" (home: Orbit, planet: Orbit, day: i16) {
  if home.radius == planet.radius { return }
  line = planet.position(F64(day)).minus(home.position(F64(day)))
  expect is_same_direction(Sightline(home, planet).direction(F64(day)), line.direction())
}

test "Jupiter and Venus go backward for as long as the almanac says" {
  jupiter = Sightline(earth, Orbit { radius: 520, phase: 0 })
  expect jupiter.days_per_lap().round() == 399.0
  expect jupiter.days_backward().round() == 121.0
  expect Sightline(earth, Orbit { radius: 72, phase: 0 }).days_backward().round() == 42.0
}

test "an orbit can be made to pass through a place" (radius: Radius, longitude: i16, day: i16) {
  orbit = orbit_through(radius, F64(longitude), F64(day))
  expect is_same_direction(orbit.longitude(F64(day)), F64(longitude))
}
