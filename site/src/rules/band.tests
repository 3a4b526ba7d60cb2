import ./presets { Preset }
import ./units { ticks_per_day }

test "a soloist is heard alone, even if it's muted, up to the last tick of its solo" {
  piece = Preset.clockwork.piece()
  var band = Band(piece)
  var player = Player(0)
  everyone = band.next_cues(edit player, 0, 50 * ticks_per_day)
  last = everyone.filter(cue => cue.voice == 2)[3].crossing.time

  band.voices[2].planet.is_muted = true
  band.solo = Solo { voice: band.voices[2], until: last }
  player = Player(0)
  expect band.next_cues(edit player, 0, 50 * ticks_per_day)
    == everyone.filter(cue => (cue.voice == 2) == (cue.crossing.time <= last))
}

fn cues_of(piece: Piece, from: Int, to: Int, has_glare: Bool) -> List<Cue> {
  band = Band(Piece { ..piece, has_glare })
  var player = Player(from * ticks_per_day)
  band.next_cues(edit player, 0, to * ticks_per_day)
}

test "the glare leaves some of Nocturne's notes out, and the others as they were" {
  // The voices go from the Sun outward.
  (home, in_full, counts) = each((Hue.tide, 72, [22, 10, 12, 7]), (Hue.amber, 86, [30, 14, 11, 13]))
  var piece = Preset.nocturne.piece()
  piece.system.move_home(home)
  (all, left) = (cues_of(piece, 0, 150, false), cues_of(piece, 0, 150, true))
  expect all.size == in_full and all.filter(cue => left.has(cue)) == left
  for voice, count in counts { expect left.count(cue => cue.voice == voice) == count }
}

test "Amber's reversal in front of the Sun is heard whole" {
  // Its second and third notes on the way forward come back at 2.3° and 4.5° from the Sun.
  amber = cues_of(Preset.nocturne.piece(), 155, 240, true).filter(cue => cue.voice == 0)
  expect amber.map(cue => "{cue.crossing.pitch}").join("") == "543" + "345" + "543"
}
