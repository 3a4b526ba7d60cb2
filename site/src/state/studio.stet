// The studio holds the piece that's being composed, and remembers how to undo each change to it.
// keeping.stet saves it.
import extra/undo
import ../rules/piece { Piece }
import ./keeping
import ./links

// Each repeat of a held key is a step, so any limit would soon be reached. A piece is small.
var history = undo.History<Piece>.new(max_steps: Size.largest())

// During a drag, the page shows and plays a draft, which is kept as one step or else dropped.
var draft: Piece? = none

// A piece that came in a link is only borrowed, until it's changed.
live is_borrowed = links.linked is not none

pub live settled = links.linked else keeping.own
pub live piece = @draft else @settled
pub live system = @piece.system
pub live ring = @piece.ring
pub live scale = @piece.scale
pub live passage = @piece.passage
pub live has_glare = @piece.has_glare
pub live home = @system.home()
pub live planets = @system.outward()
pub live voices = @system.voices()
pub live can_undo = @history.can_undo() and not @is_borrowed
pub live can_redo = @history.can_redo() and not @is_borrowed

// Each sketch starts afresh from the settled piece, and replaces the last.
pub fn sketch(make_change: fn(edit Piece)) {
  var changed = @settled
  make_change(edit changed)
  @draft = changed
}

pub fn keep_draft() {
  finished = @draft.take() else return
  if finished == @settled { return }
  if @is_borrowed { open_piece(finished) } else { keeping.save_edit(step_to(finished)) }
}

pub fn drop_draft() { @draft = none }

pub fn change(make_change: fn(edit Piece)) {
  sketch(make_change)
  keep_draft()
}

pub fn open_piece(other: Piece) {
  drop_draft()
  keeping.leave_own_for(step_to(other))
}

// Takes a step that Undo can take back, unless `next` is already showing, and returns the piece
// that's then one's own. From a borrowed piece, a second Undo leads back to the one that was left.
fn step_to(next: Piece) -> Piece {
  if next == @settled { return keeping.own }
  if @is_borrowed { @history.record(keeping.own) }
  @history.record(@settled)
  links.leave()
  next
}

pub fn step_back() {
  // A drag that's under way is the latest change.
  if @draft.take() is not none { return }
  var restored = copy @settled
  if @can_undo and @history.undo(edit restored) { keeping.save_edit(restored) }
}

pub fn step_forward() {
  drop_draft()
  var restored = copy @settled
  if @can_redo and @history.redo(edit restored) { keeping.save_edit(restored) }
}

// Undo mustn't wipe out what another tab has done.
task forget_steps {
  restart on keeping.outside_changes

  @history.clear()
}
