// These buttons act on the piece as a whole.
import icons { Icon }
import ../state/studio

pub view Toolbar() {
  <div class="toolbar">
    <button
      class="ghost icon"
      aria-label="Undo"
      data-tip="Undo"
      disabled={not studio.can_undo}
      on.click={studio.step_back()}
    >
      <Icon name={icons.undo_2}/>
    </button>
    <button
      class="ghost icon"
      aria-label="Redo"
      data-tip="Redo"
      disabled={not studio.can_redo}
      on.click={studio.step_forward()}
    >
      <Icon name={icons.redo_2}/>
    </button>
  </div>
}
