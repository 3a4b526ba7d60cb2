// This keeps one's own piece in the browser, and the shelf of those that were left for another.
//
// Its rule is that nothing is saved over a piece that was left until the stored shelf has it.
// `save_over` sees to that, and is the only code that saves the piece.
import json { Json }
import storage
import ../rules/piece { Piece }
import ../rules/presets { Preset }
import ../rules/shelf { Shelf }

const piece_key = "piece"
const shelf_key = "shelf"

live saved = storage.slot(piece_key, Preset.nocturne.piece(), on.outside_change: follow_other_tab())
live shelf = storage.slot(shelf_key, Shelf())

// One's own piece waits here while the rule holds back its save, as it does if the storage is full.
var waiting: Piece? = none

pub live own = @waiting else @saved.value
pub live pieces_set_aside = @shelf.value.pieces

// This counts the times that another tab has replaced the piece.
pub var outside_changes = 0

// An edit replaces the stored piece, unless that's still the one that was left.
pub fn save_edit(edited: Piece) {
  save_over(if @waiting is none { none } else { stored_piece() }, edited)
}

// The stored piece lacks any edits that couldn't be saved, and then both versions are set aside.
pub fn leave_own_for(next: Piece) {
  set_aside(@own)
  save_over(stored_piece(), next)
}

// This may make room for a save that's waiting. A piece that's removed is given up, and not left.
pub fn remove_set_aside(number: Int, removed: Piece) {
  @shelf.change(it => it.remove(number, removed))
  next = @waiting else return
  save_over(if stored_piece() == removed { none } else { stored_piece() }, next)
}

// Makes `next` one's own piece. `left` is the stored piece, if that mustn't be lost.
fn save_over(left: Piece?, next: Piece) {
  if left is some(piece) {
    set_aside(piece)
    if not stored_shelf().is_safe_to_leave(piece) {
      @waiting = next
      return
    }
  }

  @waiting = none
  @saved.set(next)
}

fn set_aside(piece: Piece) { @shelf.change(it => it.set_aside(piece)) }

// A piece that's waiting mustn't wipe out what another tab has done.
fn follow_other_tab() {
  @waiting = none
  @outside_changes += 1
}

// These are what a reload would find. A slot's value may be one that it failed to save.
fn stored_piece() -> Piece? { stored<Piece>(piece_key) }
fn stored_shelf() -> Shelf { stored<Shelf>(shelf_key) else Shelf() }
fn stored<T: Json + Owned>(key: Str) -> T? { json.try_decode<T>(try Storage.get(:local, key)) }
