// These buttons act on the piece as a whole.
import icons { Icon }
import widgets/dialog
import widgets/menus
import ../rules/piece { Piece }
import ../rules/presets { Preset }
import ../state/keeping
import ../state/studio
import ../state/transport
import ./help { Help }
import ./link { ShareButton }
import ./words { days_of_passage }

fn start_from(piece: Piece) {
  studio.open_piece(piece)
  transport.seek(piece.start())
}

fn summary(piece: Piece) -> Text {
  notes = piece.ring.notes().size.with_noun("note", "notes")
  repeats = piece.passage.map(passage => ", repeating {days_of_passage(passage)}") else ""
  glare = if piece.has_glare { ", with the Sun's glare" } else { "" }
  planets = piece.system.outward().size
  "{notes} and {planets} planets, from {piece.system.home().name}{repeats}{glare}"
}

view PieceItem(piece: Piece, title: Str, blurb: Str) {
  <menus.MenuItem on.click={start_from(piece)}>
    <span class="piece">{title}<small class="muted">{blurb}</small></span>
  </menus.MenuItem>
}

fn title_of(number: Int) -> Text { "Set aside {number}" }

pub action ask_to_remove(number: Int, piece: Piece) {
  skip if running

  question = "Remove {title_of(number)}?"
  detail = "It has {summary(piece)}. This can't be undone."
  if await dialog.confirm(question, detail: detail, accept: "Remove", is_destructive: true) {
    keeping.remove_set_aside(number, piece)
  }
}

view SetAsideRow(number: Int, piece: Piece) {
  <div class="set-aside" role="none">
    <PieceItem piece={piece} title={title_of(number)} blurb={summary(piece)}/>
    <menus.MenuItem aria-label="Remove {title_of(number)}" on.click={ask_to_remove(number, piece)}>
      <Icon name={icons.trash_2}/>
    </menus.MenuItem>
  </div>
}

pub view Toolbar() {
  <div class="toolbar">
    <menus.Menu class="ghost">
      view label() { <Icon name={icons.orbit}/>"Pieces" }
      for preset in Preset.all {
        <PieceItem piece={preset.piece()} title={preset.title} blurb={preset.blurb}/>
      }
      for i, place in reverse keeping.pieces_set_aside key i {
        if place is some(piece) { <SetAsideRow number={i + 1} piece={piece}/> }
      }
    </menus.Menu>
    <ShareButton/>
    <button
      class="ghost icon"
      aria-label="Undo"
      data-tip="Undo"
      disabled={not studio.can_undo}
      on.click={studio.step_back()}
    >
      <Icon name={icons.undo_2}/>
    </button>
    <button
      class="ghost icon"
      aria-label="Redo"
      data-tip="Redo"
      disabled={not studio.can_redo}
      on.click={studio.step_forward()}
    >
      <Icon name={icons.redo_2}/>
    </button>
    <Help/>
  </div>
}
