import widgets/tooltips
import ./views/controls { Controls }
import ./views/sky { Sky }

view Page() {
  <div class="page">
    <header>
      <h1>"Retrograde " <em>"Night Music"</em></h1>
      <Controls/>
    </header>
    <main>
      <div class="chart"><Sky/></div>
    </main>
    <tooltips.Tooltips/>
  </div>
}
