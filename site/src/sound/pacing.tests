import ../rules/orbit { Orbit }
import ../rules/passage { Passage }
import ../rules/piece { Piece }
import ../rules/player { Player }
import ../rules/presets { Preset }
import ../rules/ring { Ring }
import ../rules/samples { busiest_radii, full_sky }
import ../rules/system { Hue, Planet }
import ../rules/units { degree }

test "a ready-made piece's notes ring for their full length" (preset: Preset, speed: Speed) {
  expect pacing_for(Band(preset.piece()), speed).haste == if speed.is_hurried() { 8 } else { 1 }
}

// The browser that this was measured in drags at about 550 ringing notes, or 2,300 waiting ones.
test "the fullest skies never give the browser too many notes at once" {
  (speed, tune, home) = (each(Speed.all), each("0", "9"), each(Hue.iris, Hue.ember))
  var piece = full_sky(busiest_radii, tune)
  piece.system.move_home(home)
  band = Band(piece)

  Pacing { lead, haste } = pacing_for(band, speed)
  ring_time = 2e6 * middle_hertz / band.scale.hertz(tune.to_int() else 0) / F64(haste)
  expect most_notes_in(band, speed, lead) <= 850 and haste <= 64
  expect most_notes_in(band, speed, ring_time.to_int_clamped()) <= 280
}

fn most_notes_in(band: Band, speed: Speed, micros: Int) -> Int {
  var player = Player(0, course: band.course_from(0, 0)), most = 0
  for span in 1..=6 {
    most = max(most, band.next_cues(edit player, 0, speed.ticks_in(span * micros)).size)
  }

  most
}

test "nor does a short passage in which every planet crosses the ring's only notes" {
  (speed, tune) = (each(Speed.all), each("0", "9"))

  // On day 0, all five are behind the Sun, where they move fastest.
  var piece = Piece { ..full_sky(busiest_radii, tune), ring: Ring() }
  for i, planet in piece.system.outward() {
    orbit = Orbit { ..planet.orbit, phase: if i == 0 { 180 * degree } else { 0 } }
    piece.system.put(Planet { ..planet, orbit })
  }

  piece.ring.pin_tune(0, tune.repeat(18))
  piece.passage = Passage { from: 0, to: 10 }
  band = Band(piece)

  Pacing { lead, haste } = pacing_for(band, speed)
  ring_time = 2e6 * middle_hertz / band.scale.hertz(tune.to_int() else 0) / F64(haste)
  expect most_notes_in(band, speed, lead) <= 850 and haste <= 128
  expect most_notes_in(band, speed, ring_time.to_int_clamped()) <= 280
}
