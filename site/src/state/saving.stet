// Saving makes a file of one round. It goes on beside the music, and touches nothing of that.
import worker
import widgets/toasts
import ../files/midi { midi_file }
import ../files/round { Round, round_of }
import ../rules/piece { Piece }
import ../rules/player { Speed }

pub table Format | label: Str | extension: Str {
  midi           | "MIDI"     | "mid"
}

pub var under_way: Format? = none

// It's given the piece at the press, so no later change gets into the file.
pub action save(format: Format, piece: Piece, speed: Speed) {
  skip if running

  passage = piece.passage else {
    toasts.show("There's no passage to save. Set one first.", kind: :warning)
    return
  }

  @under_way = format
  on_exit(() => @under_way = none)
  name = "Retrograde days {passage.from} to {passage.to}.{format.extension}"
  round = await worker.run(() => round_of(piece, speed) else panic("it has a passage"))
    else return report_failure(format)
  if round.cues.is_empty() {
    toasts.show("No note would sound in this passage, so nothing was saved.", kind: :warning)
    return
  }

  file = await make_file(format, round, name) else return report_failure(format)
  Files.download(file)
}

pub fn cancel() { save.stop() }

fn make_file(format: Format, round: Round, name: Str) -> File? {
  match format {
    :midi => Files.from_bytes(name, "audio/midi", try await worker.run(() => midi_file(round)))
  }
}

// The person may have looked away by now, so this stays until it's dismissed.
fn report_failure(format: Format) {
  toasts.show("The {format.label} file couldn't be made.", kind: :error, duration: 0s)
}
