import ../rules/crossing { crossings }
import ../rules/passage { Passage }
import ../rules/piece { Piece }
import ../rules/presets { Preset }
import ../rules/units { ticks_per_day }
import ./speaker { Tone }
import ./waves { Sound }

// This speaker's clock moves on at each reading, by the next of its gaps, in milliseconds.
type Unsteady { gaps: List<u8>, readings: Int = 0, micros: Int = 0 }

Unsteady is Speaker {
  fn wake(self) {}
  fn prepare(self, _sound: Sound) {}
  fn play(self, _tone: Tone, _start: Int?) {}

  // It may stall here too.
  fn take_back(edit self, after: Int) -> Int { max(after, @clock() else 0) }

  fn clock(edit self) -> Int? {
    @micros += 1000 * Int(@gaps.get(@readings) else 0)
    @readings += 1
    @micros
  }
}

type Press = wait(micros: u32) | pause | speed(Speed) | jump(day: i16)
type Presses = List<Press> where it.size <= 12

// The claims only cover a rehearsal that gets to its end, and this shows that it does.
test "any presses can be played through, on any clock" (presses: Presses, gaps: List<u8>)
    with Speaker = Unsteady { gaps } {
  piece = Preset.clockwork.piece()
  band = Band(piece)
  moves = presses.map(press => match press {
    :wait(micros) => Move.step(micros)
    :pause => Move.pause
    :speed(speed) => Move.set_speed(speed)
    :jump(day) => Move.jump(Int(day) * ticks_per_day)
  })

  var performance = Performance(Band { ..band, ring: Preset.nocturne.piece().ring })
  _ = performance.step(0)
  done = rehearse(edit performance, band, moves + [Move.step(0)]).kept
  booked = performance.player.booked
  expect booked >= done.landed_at
  for i, voice in band.voices {
    expect done.latest.filter(note => note.cue.voice == i).map(note => note.cue.crossing)
      == crossings(voice.track, piece.ring, done.landed_at, booked)
  }
}

test "whole rounds follow each other, through any pauses and new speeds, on any clock" (
  presses: Presses,
  gaps: List<u8>,
) with Speaker = Unsteady { gaps } {
  piece = Preset.nocturne.piece()
  passage = Passage { from: 90, to: 102 }
  band = Band(Piece { ..piece, passage })
  moves = presses.map(press => match press {
    :pause => Move.pause
    :speed(speed) => Move.set_speed(speed)
    else => Move.step(0)
  })

  var performance = Performance(band, time: passage.start())
  kept = rehearse(edit performance, band, moves + [Move.step(0)]).kept.latest
  round = band.voices
    .flat_map(voice => crossings(voice.track, piece.ring, passage.start(), passage.end()))
    .sorted_by(note => note.time)
  rounds = (performance.player.booked - passage.start()) / passage.length()
  expect 5 * rounds <= kept.size <= 5 * (rounds + 1)
  for i, note in kept {
    expect note.cue.crossing == round[i % 5]
    expect note.cue.time == round[i % 5].time + i / 5 * passage.length()
  }
}
