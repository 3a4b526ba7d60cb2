import widgets/tooltips
import ./sound/speaker { Speaker, WebAudio }
import ./views/controls { Controls }
import ./views/score { Score }
import ./views/sky { Sky }

with Speaker = WebAudio {}

view Page() {
  <div class="page">
    <header>
      <h1>"Retrograde " <em>"Night Music"</em></h1>
      <Controls/>
    </header>
    <main>
      <div class="chart"><Sky/></div>
      <div class="desk">
        <Score/>
      </div>
    </main>
    <tooltips.Tooltips/>
  </div>
}
