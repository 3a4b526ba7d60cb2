// The buttons that save a round, and the progress that shows meanwhile.
import icons { Icon }
import ../sound/tape
import ../state/saving { Format }
import ../state/studio
import ../state/transport

pub view SaveButtons() {
  <div class="row">
    for format in Format.all {
      <button
        id="save-{format.name}"
        aria-disabled={saving.under_way is not none}
        on.click={saving.save(format, studio.piece, transport.speed)}
      >
        <Icon name={icons.download}/>"Save {format.label}"
      </button>
    }
  </div>
}

fn cancel(format: Format) {
  saving.cancel()
  Window.focus("save-{format.name}")
}

pub view SavingProgress() {
  <div class="saving" role="status">
    if saving.under_way is some(format) {
      <div>
        <label>"Saving {format.label}…"<progress value={tape.progress}></progress></label>
        <button class="small" on.click={cancel(format)}>"Cancel"</button>
      </div>
    }
  </div>
}
