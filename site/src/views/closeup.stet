// This panel lays one constellation of the ring out flat, at a size that suits a finger or the
// keys.
import icons { Icon }
import ../rules/chart { constellations }
import ../rules/ring { Note, Pitch, Ring, Slot, pitch_count, slot_count, slot_of }
import ../rules/scale { Scale }
import ../state/studio
import ../state/transport
import ./words { note_label, slot_label }

const slots_shown = slot_count / constellations.size

var shown = 0

pub view Closeup() {
  <div class="closeup">
    <div class="choices">
      <label>
        "Part of the sky"
        <select value={edit @shown}>
          for i, name in constellations key i { <option value={i}>{name}</option> }
        </select>
      </label>
      <label>
        "Scale"
        <select value={studio.scale} on.change={studio.change(it => it.scale = value)}>
          for scale in Scale.all { <option value={scale.name}>{scale.label}</option> }
        </select>
      </label>
      <button
        class="small"
        disabled={studio.ring == Ring()}
        on.click={studio.change(it => it.ring = Ring())}
      >
        <Icon name={icons.eraser}/>"Clear the whole ring"
      </button>
    </div>
    <div class="cells">
      <div class="column" aria-hidden="true">
        for pitch in reverse 0..pitch_count { <small>{studio.scale.note_name(pitch)}</small> }
        <small>"rest"</small>
      </div>
      for offset in 0..slots_shown { <Column slot={slot_of(@shown * slots_shown + offset)}/> }
    </div>
  </div>
}

fn pin(note: Note) {
  studio.change(it => it.ring.pin(note))
  transport.audition(note.pitch)
}

// A slot holds one note at most, so it's a group of radio buttons.
view Column(slot: Slot) {
  pinned = studio.ring.pitch_at(slot)

  <div class="column" key={slot} role="radiogroup" aria-label={slot_label(slot)}>
    for pitch in reverse 0..pitch_count {
      note = Note { slot, pitch }
      <input
        type="radio"
        name="slot-{slot}"
        aria-label={note_label(note, studio.scale)}
        checked={pinned == pitch}
        on.change={pin(note)}
      />
    }
    <input
      type="radio"
      class="rest"
      name="slot-{slot}"
      aria-label="Rest at {slot_label(slot)}"
      checked={pinned is none}
      on.change={studio.change(it => it.ring.unpin(slot))}
    />
    <small>{slot_label(slot)}</small>
  </div>
}
