// These buttons act on the piece as a whole.
import icons { Icon }
import widgets/menus
import ../rules/presets { Preset }
import ../state/studio
import ../state/transport
import ./help { Help }
import ./link { ShareButton }

fn start_from(preset: Preset) {
  studio.change(it => it = preset.piece())
  transport.seek(0)
}

pub view Toolbar() {
  <div class="toolbar">
    <menus.Menu class="ghost">
      view label() { <Icon name={icons.orbit}/>"Pieces" }
      for preset in Preset.all {
        <menus.MenuItem on.click={start_from(preset)}>
          <span class="preset">{preset.title}<small class="muted">{preset.blurb}</small></span>
        </menus.MenuItem>
      }
    </menus.Menu>
    <ShareButton/>
    <button
      class="ghost icon"
      aria-label="Undo"
      data-tip="Undo"
      disabled={not studio.can_undo}
      on.click={studio.step_back()}
    >
      <Icon name={icons.undo_2}/>
    </button>
    <button
      class="ghost icon"
      aria-label="Redo"
      data-tip="Redo"
      disabled={not studio.can_redo}
      on.click={studio.step_forward()}
    >
      <Icon name={icons.redo_2}/>
    </button>
    <Help/>
  </div>
}
