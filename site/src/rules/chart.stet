// The sky chart has home at its center. That's what makes it honest: the stars are infinitely far
// away, so only a ring centered on home shows which of them lie behind a planet.
import ./orbit { Orbit, Point, polar }
import ./ring { Note, angle_of, pitch_count, slot_angle, slot_of }
import ./system { System }
import ./units { to_degrees }

// These are in the chart's own units, from its center. As on any screen, y counts downward.
pub const half_width = 420.0
pub const ring_inside = 292.0
pub const pitch_gap = 9.5
pub const ring_outside = ring_inside + pitch_gap * F64(pitch_count + 1)

pub fn point_at(distance: F64, degrees: F64) -> Point { polar(distance, -degrees) }

// Higher notes are farther out.
pub fn pitch_distance(pitch: Int) -> F64 { ring_inside + pitch_gap * F64(pitch + 1) }

pub fn note_point(note: Note) -> Point {
  point_at(pitch_distance(note.pitch), to_degrees(angle_of(note.slot)))
}

// Returns the chart's units for each AU, such that no planet ever reaches the ring.
pub fn zoom_to_fit(system: System) -> F64 {
  farthest = system.outward().last() else panic("a system has planets")
  (ring_inside - 16.0) / (system.home().orbit.distance() + farthest.orbit.distance())
}

pub data Chart { home: Orbit, zoom: F64 }

pub fn Chart.sun(self, day: F64) -> Point { @project(Point { x: 0.0, y: 0.0 }, day) }
pub fn Chart.planet(self, orbit: Orbit, day: F64) -> Point { @project(orbit.position(day), day) }

fn Chart.project(self, position: Point, day: F64) -> Point {
  from_home = position.minus(@home.position(day))
  Point { x: from_home.x * @zoom, y: -from_home.y * @zoom }
}

pub fn direction_of(point: Point) -> F64 { -point.direction() }

pub fn is_on_ring(point: Point) -> Bool { ring_inside <= point.length() <= ring_outside }

// A hand that draws the highest or lowest notes may overshoot the ring by this much.
const overshoot = 25.0

pub fn is_near_ring(point: Point) -> Bool {
  ring_inside - overshoot <= point.length() <= ring_outside + overshoot
}

// Says whether a straight move follows the ring, and doesn't cut across the sky.
pub fn runs_along_ring(from: Point, to: Point) -> Bool {
  [from, Point { x: (from.x + to.x) / 2.0, y: (from.y + to.y) / 2.0 }, to].all(is_near_ring)
}

// Returns the nearest place on the ring where a note could go.
pub fn note_nearest(point: Point) -> Note {
  mark = (direction_of(point) / to_degrees(slot_angle)).round().to_int_clamped()
  pitch = ((point.length() - pitch_distance(0)) / pitch_gap).round()
  Note { slot: slot_of(mark), pitch: pitch.to_int_clamped(0, pitch_count - 1) }
}

test "a note is found where it's drawn" (note: Note) {
  expect is_on_ring(note_point(note)) and note_nearest(note_point(note)) == note
}
