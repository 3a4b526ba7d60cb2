// The shelf keeps the pieces that a person has composed, and then left for another.
import json { Json }
import ./piece { Piece }
import ./presets { Preset }

// A piece's number is its place, counting from 1. One that's removed leaves its place empty for
// good.
pub type Shelf { pub readonly pieces: List<Piece?> }
pub Shelf is Json

pub fn Shelf.new() -> Shelf { Shelf { pieces: [] } }

pub fn Shelf.set_aside(edit self, piece: Piece) {
  claim @pieces.has(piece) or is_ready_made(piece)

  // Those that were there stay, in their places, and no empty place is filled.
  claim @pieces.size >= old @pieces.size
  claim every i, earlier in old @pieces { @pieces[i] == earlier }

  if not @is_safe_to_leave(piece) { @pieces.push(piece) }
}

// Says whether the piece could be had again from Pieces.
pub fn Shelf.is_safe_to_leave(self, piece: Piece) -> Bool {
  @pieces.has(copy piece) or is_ready_made(piece)
}

// The number alone could mean another piece by now, if the browser's storage has been cleared.
pub fn Shelf.remove(edit self, number: Int, piece: Piece) {
  claim @pieces.size == old @pieces.size
  claim every i, earlier in old @pieces {
    if i + 1 == number and earlier == piece { @pieces[i] is none } else { @pieces[i] == earlier }
  }

  if @pieces.get(number - 1) is some(some(kept)) and kept == piece { @pieces[number - 1] = none }
}

// Listening to a ready-made piece from another planet doesn't make it one's own.
fn is_ready_made(piece: Piece) -> Bool {
  Preset.all.any(preset => heard_from_home_of(preset.piece(), piece) == piece)
}

fn heard_from_home_of(take heard: Piece, other: Piece) -> Piece {
  heard.system.move_home(other.system.home_hue)
  heard
}
