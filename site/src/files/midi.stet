// This writes a round as a Standard MIDI File, with a track for each planet that sounds.
import ../rules/course { Cue }
import ../rules/system { Planet }
import ./round { Round }

// MIDI counts time in pulses, which are about 0.05 milliseconds at these rates.
const micros_per_beat = 500_000
const pulses_per_beat = 9600

// A key is held until the next one, but no longer than a second.
const longest_hold = 2 * pulses_per_beat

const note_off = 0x80
const note_on = 0x90
const track_name = 0x03
const end_of_track = 0x2f
const set_tempo = 0x51

data KeyPress { key_number: Int, velocity: Int, down: Int, up: Int }

pub fn midi_file(round: Round) -> List<u8> {
  end = pulse_at(round, round.passage.end())
  var tracks = [tempo_track(end)].list()
  for voice, part in round.band.voices {
    presses = presses_of(round, voice)
    if not presses.is_empty() { tracks.push(planet_track(part.planet, presses, end)) }
  }

  // In format 1, the tracks play together.
  var header = List<u8>()
  for number in [1, tracks.size, pulses_per_beat] { header.put_be16(u16(number)) }
  chunk("MThd", header) + tracks.flat_map(events => chunk("MTrk", events))
}

fn presses_of(round: Round, voice: Int) -> List<KeyPress> {
  // There's one for each of the voice's notes, in order.
  spec notes = round.cues.filter(cue => cue.voice == voice)
  claim result.size == notes.size
  claim every i, press in result { is_press_of(press, round, notes[i]) }

  // Each is over by the time that the next begins.
  claim every press in result { 0 <= press.down <= press.up }
  claim every i in 1..result.size { result[i - 1].up <= result[i].down }

  cues = round.cues.filter(cue => cue.voice == voice)
  end = pulse_at(round, round.passage.end())
  pulses = cues.map(cue => pulse_at(round, cue.time))
  prove every cue in cues { cue.time > round.passage.start() }
  prove every i in 1..cues.size { cues[i - 1].time <= cues[i].time }
  List.filled_by(cues.size, i => {
    (crossing, down) = (cues[i].crossing, down_at(pulses, i))
    next = if i + 1 < cues.size { down_at(pulses, i + 1) } else { max(end, down + 1) }
    KeyPress {
      key_number: round.band.scale.midi_key(crossing.pitch),
      velocity: if crossing.heading == :forward { 96 } else { 64 },
      down,
      up: min(down + longest_hold, next),
    }
  })
}

spec fn is_press_of(press: KeyPress, round: Round, cue: Cue) -> Bool {
  // A pulse is 625 twelfths of a microsecond, and this allows a tenth of a millisecond.
  (press.down * 625 - round.micros_at(cue.time) * 12).abs() <= 1200
    and press.key_number == round.band.scale.midi_key(cue.crossing.pitch)
    and press.velocity == (if cue.crossing.heading == :backward { 64 } else { 96 })
}

// A note beside a standstill can be crossed twice in one pulse. A sequencer may drop a note that
// has no length, so the second waits for the next pulse.
fn down_at(pulses: [Int], i: Int) -> Int {
  if i == 0 { pulses[i] } else { max(pulses[i], pulses[i - 1] + 1) }
}

fn pulse_at(round: Round, time: Int) -> Int {
  round.micros_at(time) * pulses_per_beat / micros_per_beat
}

fn tempo_track(end: Int) -> List<u8> {
  var tempo = List<u8>()
  tempo.put_be32(micros_per_beat)
  meta_event(0, set_tempo, tempo[1..]) + meta_event(end, end_of_track, "")
}

// The track lasts the whole passage, so that a sequencer can loop it.
fn planet_track(planet: Planet, presses: [KeyPress], end: Int) -> List<u8> {
  channel = Int(planet.hue)
  var events = meta_event(0, track_name, planet.name), pulse = 0
  for press in presses {
    events.extend(event(press.down - pulse, [note_on + channel, press.key_number, press.velocity]))
    events.extend(event(press.up - press.down, [note_off + channel, press.key_number, 0]))
    pulse = press.up
  }

  events + meta_event(max(end - pulse, 0), end_of_track, "")
}

// `wait` is the pulses since the event before.
fn event(wait: Int, message: [Int]) -> List<u8> { quantity(wait) + message.map(byte => u8(byte)) }

fn meta_event(wait: Int, kind: Int, body: [u8]) -> List<u8> {
  event(wait, [0xff, kind]) + quantity(body.size) + body
}

// A number has seven bits in each byte, highest first. The top bit says that more follow.
fn quantity(number: Int) -> List<u8> {
  require 0 <= number < 1 << 28

  var bytes = List<u8>()
  for shift in [21, 14, 7] {
    if number >> shift > 0 { bytes.push(u8(((number >> shift) & 0x7f) | 0x80)) }
  }

  bytes.push(u8(number & 0x7f))
  bytes
}

fn chunk(kind: Str, body: [u8]) -> List<u8> {
  var size = List<u8>()
  size.put_be32(u32(body.size))
  concat([kind, size, body])
}
