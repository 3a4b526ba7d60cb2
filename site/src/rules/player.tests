import ./crossing { Crossing, crossings }
import ./presets { Preset }
import ./ring { angle_of, slot_angle }
import ./system { Hue }

// Plays in frames of these lengths, over and over, and returns what one voice sounded.
fn perform(voice: Voice, ring: Ring, speed: Speed, frames: [Duration], end: Int) -> List<Crossing> {
  var player = Player(0), heard = List<Crossing>()
  while player.now < end {
    for frame in frames {
      now = min(player.now + speed.ticks_in(frame.micros()), player.booked)
      cues = player.advance([voice], ring, now, now + speed.ticks_in(150_000))[0]
      heard.extend(cues.map(cue => cue.crossing))
    }
  }

  heard.filter(crossing => crossing.time <= end)
}

test "the same notes sound at every speed, however ragged the frames are" {
  piece = Preset.nocturne.piece()
  voice = piece.system.voices()[0]
  end = 300 * ticks_per_day
  speed = each(Speed.normal, Speed.fast, Speed.fastest)
  expect perform(voice, piece.ring, speed, [16ms, 0ms, 90ms, 1h, 3ms], end)
    == crossings(voice.track, piece.ring, 0, end)
}

test "at top speed, each note in a stretch sounds three times, from any home" (home: Hue) {
  var piece = Preset.clockwork.piece()
  piece.system.move_home(home)
  for voice in piece.system.voices() {
    stretch = voice.track.next_stretch(300 * ticks_per_day)
    heard = perform(voice, piece.ring, :fastest, [140ms], stretch.end + 200 * ticks_per_day)
    for mark in stretch.to.floor_div(slot_angle) + 1..stretch.from.ceil_div(slot_angle) {
      if piece.ring.pitch_at(mark) is none { continue }
      expect heard.filter(c => c.mark == mark).map(c => c.heading)
        == [:forward, :backward, :forward]
    }
  }
}

test "a second at normal speed is twelve days" {
  expect Speed.normal.ticks_in(1_000_000) == 12 * ticks_per_day
  expect Speed.fast.micros_for(48 * ticks_per_day) == 500_000
}

test "the music can be left on for a year at top speed" {
  year = (24h * 365).micros()
  expect Speed.fastest.micros_for(Speed.fastest.ticks_in(year)) == year
}
