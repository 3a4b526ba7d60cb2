// These turn presses and drags on the sky into changes to the piece. Points are the chart's.
import ../rules/chart {
  Chart, direction_of, is_near_ring, is_on_ring, note_nearest, note_point, runs_along_ring,
  zoom_to_fit,
}
import ../rules/orbit { Point }
import ../rules/ring { Note, notes_toward }
import ../rules/system { Hue, Planet }
import ../sound/speaker { Speaker }
import ./studio
import ./transport

// A press that strays no further than its slack is a click.
const mouse_slack = 5.0
const finger_slack = 14.0
const note_reach = 8.0
const planet_reach = 26.0

type Held = stroke(List<Note>) | note(Note) | planet(Hue)

// `at` stays where the press was until the pointer has moved by more than its slack.
data Gesture { pointer: Int, at: Point, slack: F64, held: Held, has_moved: Bool = false }

var gesture: Gesture? = none

// The zoom holds still during a drag, so that a planet stays under the pointer.
pub live chart = Chart {
  home: studio.home.orbit,
  zoom: zoom_to_fit(if @gesture is none { studio.system } else { studio.settled.system }),
}

pub fn press(pointer: Int, point: Point, is_finger: Bool) {
  // A second finger doesn't take over from the first.
  if @gesture is some(other) and other.pointer != pointer { return }
  held = thing_at(point) else return
  slack = if is_finger { finger_slack } else { mouse_slack }
  @gesture = Gesture { pointer, at: point, slack, held }
  if held is :stroke(_) { paint([note_nearest(point)]) }
}

// Home is left out, since it's fixed at the center.
pub fn planet_at(point: Point) -> Hue? {
  nearest = try studio.planets.min_by(planet => gap_to(planet, point))
  if nearest != studio.home and gap_to(nearest, point) <= planet_reach { nearest.hue } else { none }
}

fn gap_to(planet: Planet, point: Point) -> F64 {
  @chart.planet(planet.orbit, transport.day).minus(point).length()
}

pub fn note_at(point: Point) -> Note? {
  studio.ring.notes().first_where(note => note_point(note).minus(point).length() <= note_reach)
}

fn thing_at(point: Point) -> Held? {
  if not is_on_ring(point) { return :planet(try planet_at(point)) }
  if note_at(point) is some(note) { :note(note) } else { :stroke([]) }
}

pub fn drag(pointer: Int, point: Point) {
  current = @gesture else return
  if current.pointer != pointer { return }
  if not current.has_moved and point.minus(current.at).length() <= current.slack { return }
  @gesture = Gesture { ..current, at: point, has_moved: true }
  match current.held {
    :stroke(notes) => extend_stroke(notes, current.at, point)
    :note(note) => move_note(note, note_nearest(point))
    :planet(hue) => move_planet(hue, point)
  }
}

pub fn release(pointer: Int) {
  ended = @gesture else return
  if ended.pointer != pointer { return }
  @gesture = none

  // A browser won't start the sound for a finger until it lifts.
  Speaker.wake()
  match ended.held {
    :note(note) if not ended.has_moved => studio.change(it => it.ring.unpin(note.slot))
    :planet(hue) if not ended.has_moved => studio.change(it => it.system.move_home(hue))
    else => studio.keep_draft()
  }
}

pub fn lose(pointer: Int) {
  if @gesture?.pointer == pointer { cancel() }
}

pub fn cancel() {
  if @gesture.take() is not none { studio.drop_draft() }
}

fn move_planet(hue: Hue, point: Point) {
  from_sun = point.minus(@chart.sun(transport.day))
  radius = (100.0 * from_sun.length() / @chart.zoom).round().to_int_clamped()
  studio.sketch(it => it.system.place(hue, radius, direction_of(from_sun), transport.day))
}

// A stroke that leaves the ring is lifted, and goes on from wherever it comes back.
fn extend_stroke(notes: [Note], from: Point, to: Point) {
  target = note_nearest(to)
  if not is_near_ring(to) or notes.last() == target { return }
  added: List<Note> = if runs_along_ring(from, to) {
    notes_toward(note_nearest(from), target)
  } else {
    [target]
  }

  paint(notes + added)
}

fn paint(notes: List<Note>) {
  if edit @gesture is some(current) { current.held = :stroke(notes) }
  studio.sketch(it => {
    for note in notes { it.ring.pin(note) }
  })

  if notes.last() is some(newest) { transport.audition(newest.pitch) }
}

// While the pointer is over another note's slot, the held one stays where it last fitted.
fn move_note(note: Note, target: Note) {
  if studio.ring.pitch_at(target.slot) == target.pitch { return }
  var ring = copy studio.settled.ring
  if not ring.move(note.slot, target) { return }
  studio.sketch(it => it.ring = ring)
  transport.audition(target.pitch)
}
