import widgets/dialog
import widgets/toasts
import widgets/tooltips
import ./rules/shelf { Shelf }
import ./sound/performance { Performance }
import ./sound/speaker { Speaker, WebAudio }
import ./sound/tape { OfflineAudio, Tape }
import ./state/keeping
import ./state/keys
import ./state/transport
import ./views/controls { Controls }
import ./views/homes { HomeChooser }
import ./views/toolbar { Toolbar }
import ./views/link { LinkNotice }
import ./views/panels { Panels }
import ./views/saving { SavingProgress }
import ./views/score { Score }
import ./views/sky { Sky }

with Speaker = WebAudio {}, Tape = OfflineAudio {}

// Apart from a note that's just been chosen by hand, nothing sounds but by the performance.
claim never uses Speaker.play except [Performance.step, transport.audition]

// Every change takes notes back by the one cut.
claim never uses Speaker.take_back except [Performance.pause]

// No set-aside piece is removed but by the action that asks first.
claim never uses keeping.remove_set_aside except [toolbar.ask_to_remove]
claim never uses Shelf.remove except [keeping.remove_set_aside]

view Page() {
  <div class="page" on.keydown={keys.press(event)}>
    <header>
      <h1>"Retrograde " <em>"Night Music"</em></h1>
      <Controls/>
      <Toolbar/>
    </header>
    <LinkNotice/>
    <main>
      <div class="chart"><Sky/></div>
      <div class="desk">
        <p class="lede">
          "Each planet plays the notes that it seems to pass, as you watch from home. "
          <em>
            "When one world overtakes another, the tune hesitates, runs backward, and goes on."
          </em>
        </p>
        <HomeChooser/>
        <Score/>
        <Panels/>
      </div>
    </main>
    <SavingProgress/>
    <dialog.ConfirmDialog/>
    <tooltips.Tooltips/>
    <toasts.ToastList/>
  </div>
}
