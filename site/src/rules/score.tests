import ./presets { Preset }
import ./units { degree, ticks_per_day }

test "a mark on the very end of a stretch isn't inside it" {
  expect marks_inside(Leg { start: 0, end: 1, from: 6 * degree, to: -6 * degree }) == [-1, 0, 1]
  expect marks_inside(Leg { start: 0, end: 1, from: 3 * degree + 1, to: -1 }) == [0, 1]
}

test "a marking gathers its pass's notes, even before its stretch comes into sight" {
  piece = Preset.duet.piece()
  track = piece.system.voices()[0].track
  (days, tune) = each((200, "012355321001235"), (50, "01235"))
  marking = lane_of(track, piece.ring, 0, days * ticks_per_day).markings[1]
  expect marking.notes.map(note => "{note.pitch}").join("") == tune
}
