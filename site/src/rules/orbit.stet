// Circular orbits, and the direction in which one planet is seen from another. The functions here
// measure in days, degrees and astronomical units (AU).
import ./units { days_per_year, full_turn, to_angle, to_degrees }

// A radius is in hundredths of an AU. If the range were much wider, the farthest planet would drift
// so slowly that its backward stretches overlapped, and it would cross some notes five times.
pub const min_radius = 30
pub const max_radius = 550
pub type Radius = Int where min_radius <= it <= max_radius

// This is how far round its orbit a planet is at the start of the piece, as an angle.
pub type Phase = Int where 0 <= it < full_turn

pub data Orbit { radius: Radius, phase: Phase }
pub data Point { x: F64, y: F64 }

pub fn polar(distance: F64, degrees: F64) -> Point {
  radians = degrees.floor_mod(360.0).to_radians()
  Point { x: distance * radians.cos(), y: distance * radians.sin() }
}

pub fn Point.minus(self, other: Point) -> Point { Point { x: @x - other.x, y: @y - other.y } }
pub fn Point.length(self) -> F64 { @x.hypot(@y) }
pub fn Point.direction(self) -> F64 { @y.atan2(@x).to_degrees() }

pub fn Orbit.distance(self) -> F64 { F64(@radius) / 100.0 }

// The length of a planet's year follows from its distance, by Kepler's third law.
pub fn Orbit.year(self) -> F64 { days_per_year * @distance() * @distance().sqrt() }

pub fn Orbit.degrees_per_day(self) -> F64 { 360.0 / @year() }

// This is the planet's direction from the Sun. It goes on counting past 360.
pub fn Orbit.longitude(self, day: F64) -> F64 { to_degrees(@phase) + @degrees_per_day() * day }

// This is where the Sun appears among the stars, from this orbit's planet.
pub fn Orbit.sun_direction(self, day: F64) -> F64 { @longitude(day) + 180.0 }

pub fn Orbit.position(self, day: F64) -> Point { polar(@distance(), @longitude(day)) }

pub fn Orbit.turned(self, angle: Int) -> Orbit {
  Orbit { radius: @radius, phase: (@phase + angle).floor_mod(full_turn) }
}

// Returns the orbit of this radius whose planet is at `longitude` on `day`.
pub fn orbit_through(radius: Radius, longitude: F64, day: F64) -> Orbit {
  traveled = Orbit { radius, phase: 0 }.longitude(day)
  Orbit { radius, phase: to_angle(longitude - traveled).floor_mod(full_turn) }
}

// The line from home to another planet. Either end sees the same motion, half a turn apart.
pub type Sightline { inner: Orbit, outer: Orbit, looks_outward: Bool }

// The first end is the watcher's.
pub spec fn Sightline.ends(self) -> (Orbit, Orbit) {
  if @looks_outward { (@inner, @outer) } else { (@outer, @inner) }
}

pub fn Sightline.new(home: Orbit, planet: Orbit) -> Sightline {
  if home.radius < planet.radius {
    Sightline { inner: home, outer: planet, looks_outward: true }
  } else {
    Sightline { inner: planet, outer: home, looks_outward: false }
  }
}

// This is where the planet appears among the stars. It's the outer planet's longitude, plus a
// parallax that's always under a quarter turn, so it counts on past 360 without a jump.
pub fn Sightline.direction(self, day: F64) -> F64 {
  longitude = @outer.longitude(day)
  inner = polar(@inner.distance(), @inner.longitude(day) - longitude)
  parallax = Point { x: @outer.distance(), y: 0.0 }.minus(inner).direction()
  longitude + parallax + (if @looks_outward { 0.0 } else { 180.0 })
}

// This is how far the planet appears ahead of the Sun, give or take whole turns.
pub fn Sightline.angle_from_sun(self, day: F64) -> F64 {
  home = if @looks_outward { @inner } else { @outer }
  @direction(day) - home.sun_direction(day)
}

// In the long run, the line goes round the sky with the outer planet.
pub fn Sightline.trips_per_day(self) -> F64 { 1.0 / @outer.year() }

fn Sightline.gain_per_day(self) -> F64 { @inner.degrees_per_day() - @outer.degrees_per_day() }

// This is the time from one overtaking to the next, which astronomers call the synodic period.
pub fn Sightline.days_per_lap(self) -> F64 { 360.0 / @gain_per_day() }

// After a lap, the line is as much further round the sky as the outer planet is.
pub fn Sightline.degrees_per_lap(self) -> F64 { @outer.degrees_per_day() * @days_per_lap() }

// Returns a day on which the inner planet overtakes the outer, at the middle of a backward stretch.
pub fn Sightline.overtaking_day(self) -> F64 {
  to_degrees(@outer.phase - @inner.phase) / @gain_per_day()
}

// The planet stands still when both worlds move across the line at the same speed. That happens at
// the same angle between them, before the overtaking and after it.
pub fn Sightline.days_backward(self) -> F64 {
  (near, far) = (@inner.distance(), @outer.distance())
  (fast, slow) = (@inner.degrees_per_day(), @outer.degrees_per_day())
  cosine = (near * near * fast + far * far * slow) / (near * far * (fast + slow))
  2.0 * cosine.acos().to_degrees() / @gain_per_day()
}
