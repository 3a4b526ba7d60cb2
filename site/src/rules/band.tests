import ./presets { Preset }
import ./units { ticks_per_day }

test "a soloist is heard alone, even if it's muted, up to the last tick of its solo" {
  piece = Preset.clockwork.piece()
  var band = Band { voices: piece.system.voices(), ring: piece.ring, scale: piece.scale }
  var player = Player(0)
  everyone = band.next_cues(edit player, 0, 50 * ticks_per_day)
  last = everyone.filter(cue => cue.voice == 2)[3].crossing.time

  band.voices[2].planet.is_muted = true
  band.solo = Solo { voice: band.voices[2], until: last }
  player = Player(0)
  expect band.next_cues(edit player, 0, 50 * ticks_per_day)
    == everyone.filter(cue => (cue.voice == 2) == (cue.crossing.time <= last))
}
