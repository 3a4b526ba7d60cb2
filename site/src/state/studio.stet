// The studio holds the piece that's being composed, saves it, and remembers how to undo it.
import storage
import extra/undo
import ../rules/piece { Piece }
import ../rules/presets { Preset }

var history = undo.History<Piece>.new(max_steps: 200)

// Undo mustn't wipe out what another tab has done.
live saved = storage.slot("piece", Preset.nocturne.piece(), on.outside_change: @history.clear())

// During a drag, the page shows and plays a draft, which is kept as one step or else dropped.
var draft: Piece? = none

pub live settled = @saved.value
pub live piece = @draft else @settled
pub live system = @piece.system
pub live ring = @piece.ring
pub live scale = @piece.scale
pub live home = @system.home()
pub live planets = @system.outward()
pub live voices = @system.voices()
pub live can_undo = @history.can_undo()
pub live can_redo = @history.can_redo()

// Each sketch starts afresh from the settled piece, and replaces the last.
pub fn sketch(make_change: fn(edit Piece)) {
  var changed = @settled
  make_change(edit changed)
  @draft = changed
}

pub fn keep_draft() {
  finished = @draft.take() else return
  if finished == @settled { return }
  @history.record(@settled)
  @saved.set(finished)
}

pub fn drop_draft() { @draft = none }

pub fn change(make_change: fn(edit Piece)) {
  sketch(make_change)
  keep_draft()
}

pub fn step_back() {
  drop_draft()
  var restored = copy @settled
  if @history.undo(edit restored) { @saved.set(restored) }
}

pub fn step_forward() {
  drop_draft()
  var restored = copy @settled
  if @history.redo(edit restored) { @saved.set(restored) }
}
