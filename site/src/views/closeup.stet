// This panel lays one constellation of the ring out flat, at a size that suits a finger or the
// keys.
import icons { Icon }
import ../rules/constellation { Constellation }
import ../rules/ring { Note, Pitch, Ring, Slot, pitch_count }
import ../rules/scale { Scale }
import ../state/studio
import ../state/transport
import ./words { note_label, slot_label }

// A phone has room for this many slots side by side.
const slots_per_row = 12

var shown = Constellation.pisces

pub view Closeup() {
  <div class="closeup">
    <div class="choices">
      <label>
        "Part of the sky"
        <select value={edit @shown}>
          for part in Constellation.all { <option value={part.name}>{part.title}</option> }
        </select>
      </label>
      <label>
        "Scale"
        <select value={studio.scale} on.change={studio.change(it => it.scale = value)}>
          for scale in Scale.all { <option value={scale.name}>{scale.label}</option> }
        </select>
      </label>
      <button
        class="small"
        disabled={studio.ring == Ring()}
        on.click={studio.change(it => it.ring = Ring())}
      >
        <Icon name={icons.eraser}/>"Clear the whole ring"
      </button>
    </div>
    <Cells slots={@shown.slots()}/>
  </div>
}

// A constellation that's too wide for the panel folds in half, and names the pitches again.
view Cells(slots: [Slot]) {
  per_row = if slots.size > slots_per_row { slots.size.ceil_div(2) } else { slots.size }

  <div class="cells">
    <div style.--columns={slots.size + 1} style.--folded-columns={per_row + 1}>
      for i, slot in slots key slot {
        if i % per_row == 0 {
          <div class="column" class.again={i > 0} aria-hidden="true">
            for pitch in reverse 0..pitch_count { <small>{studio.scale.note_name(pitch)}</small> }
            <small>"rest"</small>
          </div>
        }
        <Column slot={slot}/>
      }
    </div>
  </div>
}

fn pin(note: Note) {
  studio.change(it => it.ring.pin(note))
  transport.audition(note.pitch)
}

// A slot holds one note at most, so it's a group of radio buttons.
view Column(slot: Slot) {
  pinned = studio.ring.pitch_at(slot)

  <div class="column" key={slot} role="radiogroup" aria-label={slot_label(slot)}>
    for pitch in reverse 0..pitch_count {
      note = Note { slot, pitch }
      <input
        type="radio"
        name="slot-{slot}"
        aria-label={note_label(note, studio.scale)}
        checked={pinned == pitch}
        on.change={pin(note)}
      />
    }
    <input
      type="radio"
      class="rest"
      name="slot-{slot}"
      aria-label="Rest at {slot_label(slot)}"
      checked={pinned is none}
      on.change={studio.change(it => it.ring.unpin(slot))}
    />
    <small>{slot_label(slot)}</small>
  </div>
}
