// Saving makes a file of one round. It goes on beside the music, and touches nothing of that.
import tasks
import worker
import widgets/toasts
import ../files/midi { midi_file }
import ../files/round { Round, round_of }
import ../rules/piece { Piece }
import ../rules/player { Speed }
import ../sound/tape { Tape, take_of }

pub table Format | label: Str | extension: Str {
  sound          | "sound"    | "wav"
  midi           | "MIDI"     | "mid"
}

pub var under_way: Format? = none

// It's given the piece at the press, so no later change gets into the file.
pub action save(format: Format, piece: Piece, speed: Speed) {
  skip if running

  passage = piece.passage else {
    toasts.show("There's no passage to save. Set one first.", kind: :warning)
    return
  }

  @under_way = format
  on_exit(() => @under_way = none)
  name = "Retrograde days {passage.from} to {passage.to}.{format.extension}"
  round = await worker.run(() => round_of(piece, speed) else panic("it has a passage"))
    else return report_failure(format)
  if round.cues.is_empty() {
    toasts.show("No note would sound in this passage, so nothing was saved.", kind: :warning)
    return
  }

  is_saved = match format {
    :sound => await save_sound(round, name)
    :midi => await save_midi(round, name)
  }

  if not is_saved { report_failure(format) }
}

pub fn cancel() { save.stop() }

fn save_sound(round: Round, name: Str) -> Bool {
  recorded = await worker.run(() => take_of(round)) else return false

  // The browser can refuse any call if it's short of memory, and that's a panic.
  await tasks.isolated(() => await Tape.save(recorded, name) is :saved) catch _ { false }
}

fn save_midi(round: Round, name: Str) -> Bool {
  bytes = await worker.run(() => midi_file(round)) else return false
  Files.download(Files.from_bytes(name, "audio/midi", bytes))
  true
}

// The person may have looked away by now, so this stays until it's dismissed.
fn report_failure(format: Format) {
  toasts.show("The {format.label} file couldn't be made.", kind: :error, duration: 0s)
}
