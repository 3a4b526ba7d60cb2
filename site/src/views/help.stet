import icons { Icon }
import widgets/dialog
import widgets/shortcuts
import ../state/keys

pub view Help() {
  var is_open = false

  <button
    class="ghost icon"
    aria-label="How it works"
    data-tip="How it works"
    on.click={@is_open = true}
  >
    <Icon name={icons.info}/>
  </button>
  if @is_open {
    <dialog.Dialog aria-label="Why the tune runs backward" on.close={@is_open = false}>
      <div class="stack">
        <h2 tabindex="-1" autofocus>"Why the tune runs backward"</h2>
        <p>
          "No planet ever turns round. But inner ones travel faster, and while one overtakes "
          "another, each sees the other slip backward against the stars, like a slow truck from a "
          "passing car. Skywatchers call that retrograde motion, and mark it ℞."
        </p>
        <p>
          "The chart holds your home still, so the Sun circles you and the planets trace loops. A "
          "beam runs from home through each planet, and sounds every note that it sweeps across."
        </p>
        <p>
          "The shaded parts of the ring are where the beams will back up. A note in there sounds "
          "three times: struck on the way in, swelling on the way back, and struck on the way out."
        </p>
        <p>
          "Turn on Sun's glare, under Planets, and a planet rests while it's less than 15° from the "
          "Sun: the ring glows there, and the score draws the notes that it leaves out as hollow. "
          "The notes of a reversal still sound, all three times."
        </p>
        <shortcuts.Sheet commands={keys.commands}/>
        <button on.click={@is_open = false}>"Back to the sky"</button>
      </div>
    </dialog.Dialog>
  }
}
