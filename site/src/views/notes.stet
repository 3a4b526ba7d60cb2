// The notes that are pinned to the ring.
import ../rules/chart { note_point }
import ../state/studio

pub view Notes() {
  for note in studio.ring.notes() {
    at = note_point(note)
    <circle class="note" cx={at.x} cy={at.y} r="4.4">
      <title>"{studio.scale.note_name(note.pitch)} at {note.slot * 3}°"</title>
    </circle>
  }
}
