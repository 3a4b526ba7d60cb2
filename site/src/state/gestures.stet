// These turn presses and drags on the sky into changes to the piece. Points are the chart's.
import ../rules/chart { is_on_ring, note_nearest, note_point }
import ../rules/orbit { Point }
import ../rules/ring { Note, notes_toward }
import ./studio
import ./transport

// A press that strays no further than this is a click.
const click_slack = 5.0
const note_reach = 8.0

type Held = stroke(List<Note>) | note(Note)
data Gesture { pointer: Int, start: Point, held: Held, has_moved: Bool = false }

var gesture: Gesture? = none

pub fn press(pointer: Int, point: Point) {
  // A second finger doesn't take over from the first.
  if @gesture is some(other) and other.pointer != pointer { return }
  held = thing_at(point) else return
  @gesture = Gesture { pointer, start: point, held }
  if held is :stroke(_) { paint([note_nearest(point)]) }
}

fn thing_at(point: Point) -> Held? {
  if not is_on_ring(point) { return none }
  match studio.ring.notes()
      .first_where(note => note_point(note).minus(point).length() <= note_reach) {
    some(note) => :note(note)
    none => :stroke([])
  }
}

pub fn drag(pointer: Int, point: Point) {
  current = @gesture else return
  if current.pointer != pointer { return }
  if not current.has_moved and point.minus(current.start).length() <= click_slack { return }
  @gesture = Gesture { ..current, has_moved: true }
  match current.held {
    :stroke(notes) => extend_stroke(notes, note_nearest(point))
    :note(note) => move_note(note, note_nearest(point))
  }
}

pub fn release(pointer: Int) {
  ended = @gesture else return
  if ended.pointer != pointer { return }
  @gesture = none
  match ended.held {
    :note(note) if not ended.has_moved => studio.change(it => it.ring.unpin(note.slot))
    else => studio.keep_draft()
  }
}

pub fn cancel() {
  if @gesture.take() is not none { studio.drop_draft() }
}

fn extend_stroke(notes: [Note], target: Note) {
  if notes.last() is some(tip) and tip != target { paint(notes + notes_toward(tip, target)) }
}

fn paint(notes: List<Note>) {
  if edit @gesture is some(current) { current.held = :stroke(notes) }
  studio.sketch(it => {
    for note in notes { it.ring.pin(note) }
  })

  if notes.last() is some(newest) { transport.audition(newest.pitch) }
}

// While the pointer is over another note's slot, the held one stays where it last fitted.
fn move_note(note: Note, target: Note) {
  if studio.ring.pitch_at(target.slot) == target.pitch { return }
  var ring = copy studio.settled.ring
  if not ring.move(note.slot, target) { return }
  studio.sketch(it => it.ring = ring)
  transport.audition(target.pitch)
}
