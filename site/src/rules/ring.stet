// The ring of stars has a slot every three degrees, and each slot can hold one note.
import json { Json }
import ./units { degree, full_turn }

pub const slot_count = 120
pub const slot_angle = full_turn / slot_count
pub type Slot = Int where 0 <= it < slot_count

// A pitch is a step of a five-note scale, over two octaves.
pub const pitch_count = 10
pub type Pitch = Int where 0 <= it < pitch_count

pub data Note { key slot: Slot, pitch: Pitch }

// A mark is a slot on one particular trip round the sky, so marks 5 and 125 are both slot 5.
pub fn slot_of(mark: Int) -> Slot { mark.floor_mod(slot_count) }
pub fn angle_of(mark: Int) -> Int { mark * slot_angle }

pub data Ring { pitches: List<Pitch?> } where pitches.size == slot_count
pub Ring is Json

pub fn Ring.new() -> Ring { Ring { pitches: List.filled(slot_count, none) } }

pub fn Ring.pitch_at(self, mark: Int) -> Pitch? { @pitches[slot_of(mark)] }

pub fn Ring.notes(self) -> List<Note> {
  // The ring draws these, so it shows just the notes that the planets play.
  claim every note: Note { result.has(note) == (@pitch_at(note.slot) == note.pitch) }

  var notes = List<Note>()
  for slot, pinned in @pitches {
    if pinned is some(pitch) { notes.push(Note { slot, pitch }) }
  }

  notes
}

// This replaces any note that's in the slot.
pub fn Ring.pin(edit self, note: Note) {
  // It's found in that direction on every trip round the sky, and nothing else changes.
  claim every mark: Int {
    if angle_of(mark) returns angle {
      is_there = angle.floor_mod(360 * degree) == note.slot * 3 * degree
      @pitch_at(mark) == (if is_there { some(note.pitch) } else { old @pitch_at(mark) })
    }
  }

  @pitches[note.slot] = note.pitch
}

pub fn Ring.unpin(edit self, slot: Slot) { @pitches[slot] = none }

// Pins a tune that's written with a digit for each pitch and a dot for each rest, as in "02.4".
pub fn Ring.pin_tune(edit self, first_mark: Int, tune: Str) {
  for offset, letter in tune.bytes {
    @pitches[slot_of(first_mark + offset)] = Pitch.of(Int(letter) - Int('0'))
  }
}

// Moves the note in one slot to a new place. It returns false if another note is in the way.
pub fn Ring.move(edit self, from: Slot, to: Note) -> Bool {
  claim result
    == (old @pitches[from] is not none and (to.slot == from or old @pitches[to.slot] is none))
  claim if result { @pitches[to.slot] == to.pitch } else { identical(self, old self) }

  // Dragging a note across the others never wipes one out.
  claim @pitches.count(pitch => pitch is none) == old @pitches.count(pitch => pitch is none)
  claim every slot: Slot {
    slot == from or slot == to.slot or @pitches[slot] == old @pitches[slot]
  }

  if @pitches[from] is none or (to.slot != from and @pitches[to.slot] is not none) { return false }
  @unpin(from)
  @pin(to)
  true
}

// Lists a note for each slot on the short way from `from` to `to`, ending with `to` itself. A quick
// pointer skips slots, and this fills them in.
pub fn notes_toward(from: Note, to: Note) -> List<Note> {
  half = slot_count / 2
  way = (to.slot - from.slot + half).floor_mod(slot_count) - half
  var notes = List<Note>()
  for step in 1..way.abs() {
    pitch = from.pitch + (to.pitch - from.pitch) * step / way.abs()
    notes.push(Note { slot: slot_of(from.slot + step * way / way.abs()), pitch })
  }

  notes + [to]
}
