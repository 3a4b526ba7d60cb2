import widgets/tooltips
import ./sound/speaker { Speaker, WebAudio }
import ./views/controls { Controls }
import ./views/sky { Sky }

with Speaker = WebAudio {}

view Page() {
  <div class="page">
    <header>
      <h1>"Retrograde " <em>"Night Music"</em></h1>
      <Controls/>
    </header>
    <main>
      <div class="chart"><Sky/></div>
    </main>
    <tooltips.Tooltips/>
  </div>
}
