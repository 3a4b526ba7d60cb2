// This panel sets the days that repeat, and saves them.
import ../rules/passage { End, Refusal, read_passage }
import ../state/studio
import ../state/transport
import ./saving { SaveButtons }
import ./words { days_of_passage, reason_for, seconds_of }

pub view PassagePanel() {
  var from = ""
  var to = ""
  var refusal: Refusal? = none

  fn show_passage() {
    @from = studio.passage.map(passage => "{passage.from}") else ""
    @to = studio.passage.map(passage => "{passage.to}") else ""
    @refusal = none
  }

  fn set_passage() {
    passage = read_passage(@from, @to) catch reason {
      @refusal = reason
      return
    }

    studio.change(it => it.passage = passage)
    show_passage()
  }

  fn clear_passage() {
    studio.change(it => it.passage = none)
    show_passage()
  }

  // Undo, Pieces and another tab can change it too.
  task follow_passage {
    restart on studio.passage

    show_passage()
  }

  // These are text fields, since a phone's keypad for numbers may have no minus.
  <form on.submit={set_passage()}>
    <label>{End.from.label}<input autocomplete="off" value={edit @from}/></label>
    <label>{End.to.label}<input autocomplete="off" value={edit @to}/></label>
    <button>"Set"</button>
    <button type="button" class="ghost" on.click={clear_passage()}>"Clear"</button>
  </form>
  <p class="refusal danger" role="alert">
    if @refusal is some(reason) { {reason_for(reason)} }
  </p>
  <p class="length muted" role="status">
    if studio.passage is some(passage) {
      "The passage is {days_of_passage(passage)}, and lasts "
      "{seconds_of(passage, transport.speed)} at {transport.speed.label}."
    } else {
      "There's no passage. Type its first and last days, or press Repeat beside a coming reversal."
    }
  </p>
  <SaveButtons/>
}
