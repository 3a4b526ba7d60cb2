// The studio holds the piece that's being composed, saves it, and remembers how to undo it.
import json { Json }
import router
import storage
import extra/undo
import ../rules/piece { Piece, piece_from_code }
import ../rules/presets { Preset }
import ../rules/shelf { Shelf }

// Each repeat of a held key is a step, so any limit would soon be reached. A piece is small.
var history = undo.History<Piece>.new(max_steps: Size.largest())

const piece_key = "piece"
const shelf_key = "shelf"

live saved = storage.slot(piece_key, Preset.nocturne.piece(), on.outside_change: follow_other_tab())

// Undo ends with the page, so a piece that's left for another is kept here too.
live shelf = storage.slot(shelf_key, Shelf())
pub live pieces_set_aside = @shelf.value.pieces

// After a turn to another piece, the open one waits here until the one that it would be saved over
// is safe on the stored shelf. That's at once, unless the storage is full.
var waiting: Piece? = none
live own = @waiting else @saved.value

// During a drag, the page shows and plays a draft, which is kept as one step or else dropped.
var draft: Piece? = none

// A piece that came in a link is only borrowed, until it's changed.
pub live has_link = not router.fragment().is_empty()
pub live linked = piece_from_code(router.fragment())

pub live settled = @linked else @own
pub live piece = @draft else @settled
pub live system = @piece.system
pub live ring = @piece.ring
pub live scale = @piece.scale
pub live passage = @piece.passage
pub live has_glare = @piece.has_glare
pub live home = @system.home()
pub live planets = @system.outward()
pub live voices = @system.voices()
pub live can_undo = @history.can_undo() and @linked is none
pub live can_redo = @history.can_redo() and @linked is none

// Each sketch starts afresh from the settled piece, and replaces the last.
pub fn sketch(make_change: fn(edit Piece)) {
  var changed = @settled
  make_change(edit changed)
  @draft = changed
}

pub fn keep_draft() {
  finished = @draft.take() else return
  if finished == @settled { return }
  if @linked is not none {
    set_own_aside()
    @history.record(@own)
  }

  @history.record(@settled)
  save(finished)
  leave_link()
}

fn save(piece: Piece) {
  if @waiting is none { return @saved.set(piece) }
  @waiting = piece
  save_waiting()
}

fn save_waiting() {
  open = @waiting else return
  if stored<Piece>(piece_key) is some(left) {
    @shelf.change(it => it.set_aside(left))
    if not (stored<Shelf>(shelf_key) else Shelf()).is_safe_to_leave(left) { return }
  }

  @waiting = none
  @saved.set(open)
}

// This is what a reload would find. A slot's value may be one that it failed to save.
fn stored<T: Json + Owned>(key: Str) -> T? { json.try_decode<T>(try Storage.get(:local, key)) }

// Neither Undo nor a piece that's waiting may wipe out what another tab has done.
fn follow_other_tab() {
  @history.clear()
  @waiting = none
}

fn set_own_aside() {
  left = @own
  @shelf.change(it => it.set_aside(left))
  @waiting = left
}

pub fn remove_set_aside(number: Int, piece: Piece) {
  @shelf.change(it => it.remove(number, piece))

  // The piece that's waiting needn't wait for one that has been given up.
  if stored<Piece>(piece_key) == piece and @waiting.take() is some(open) { @saved.set(open) }
  save_waiting()
}

pub fn turn_to(other: Piece) {
  set_own_aside()
  change(it => it = other)

  // Choosing the piece that's open changes nothing, but it may not have been saved yet.
  save_waiting()
}

pub fn leave_link() {
  if @has_link { router.replace("/") }
}

pub fn drop_draft() { @draft = none }

pub fn change(make_change: fn(edit Piece)) {
  sketch(make_change)
  keep_draft()
}

pub fn step_back() {
  // A drag that's under way is the latest change.
  if @draft.take() is not none { return }
  var restored = copy @settled
  if @can_undo and @history.undo(edit restored) { save(restored) }
}

pub fn step_forward() {
  drop_draft()
  var restored = copy @settled
  if @can_redo and @history.redo(edit restored) { save(restored) }
}
