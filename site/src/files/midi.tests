import ../rules/crossing { crossings }
import ../rules/passage { Passage }
import ../rules/piece { Piece }
import ../rules/player { Speed }
import ../rules/presets { Preset }
import ../rules/units { to_days }
import ./round { round_of }

pub data ReadNote { key_number: Int, velocity: Int, start: F64, end: F64 }
pub data ReadTrack { name: Text = "", notes: List<ReadNote> = [], end: F64 = 0.0 }

fn read_quantity(bytes: [u8], edit at: Int) -> Int {
  var number = 0
  loop {
    number = number * 128 + Int(bytes[at]) % 128
    at += 1
    if bytes[at - 1] < 128 { return number }
  }
}

// This reads a file as a sequencer would, and returns the tracks that have notes. Times are
// seconds.
pub fn read_midi(bytes: [u8]) -> List<ReadTrack> {
  expect bytes.starts_with("MThd") and bytes.be32(4) == 6 and bytes.be16(8) == 1
  division = F64(bytes.be16(12) else 0)
  var tracks = List<ReadTrack>(), at = 14, tempo = 0.0
  while at < bytes.size {
    expect bytes[at..].starts_with("MTrk")
    end = at + 8 + Int(bytes.be32(at + 4) else 0)
    at += 8
    var track = ReadTrack {}, pulses = 0, held: ReadNote? = none
    loop {
      pulses += read_quantity(bytes, edit at)
      track.end = F64(pulses) / division * tempo
      (status, first, second) = (Int(bytes[at]), Int(bytes[at + 1]), Int(bytes[at + 2]))
      at += 3
      if status == 0xff {
        if first == 0x2f { break }
        if first == 0x03 { track.name = bytes[at..at + second].utf8_lossy() }
        if first == 0x51 { tempo = F64((bytes.be32(at - 1) else 0) & 0xffffff) / 1e6 }
        at += second
      } else if status / 16 == 9 {
        expect held is none
        held = ReadNote { key_number: first, velocity: second, start: track.end, end: 0.0 }
      } else {
        note = held.take() else panic("no key is down")
        expect status / 16 == 8 and first == note.key_number and track.end > note.start
        track.notes.push(ReadNote { ..note, end: track.end })
      }
    }

    expect at == end and held is none
    tracks.push(track)
  }

  expect bytes.be16(10) == u16(tracks.size) and tracks[1..].all(it => not it.notes.is_empty())
  tracks.filter(track => not track.notes.is_empty())
}

fn tracks_of(piece: Piece, from: Int, to: Int, speed: Speed = :normal) -> List<ReadTrack> {
  round = round_of(Piece { ..piece, passage: Passage { from, to } }, speed) else panic("it has one")
  read_midi(midi_file(round))
}

test "One loop's pass has its keys, headings and times" {
  (speed, times) = each((Speed.normal, 1.0), (Speed.double, 2.0))
  [track] = tracks_of(Preset.duet.piece(), -2, 185, speed: speed) else panic("it has one voice")
  expect track.name == "Ember" and (track.end * times).is_near(15.583, 0.001)
  expect track.notes.map(it => it.key_number)
    == [62, 64, 66, 69, 74, 74, 69, 66, 64, 62, 62, 64, 66, 69, 74]
  expect track.notes.map(it => it.velocity) == [96, 64, 96].flat_map(it => List.filled(5, it))
  for (i, seconds) in [(0, 0.394), (5, 6.199), (14, 15.148)] {
    expect (track.notes[i].start * times).is_near(seconds, 0.001)
  }
}

fn notes_of(tracks: [ReadTrack], later: F64) -> List<(Text, Int, Int, Int)> {
  tracks.flat_map(
    track => track.notes.map(
      it => (
        track.name,
        ((it.start + later) * 19_200.0).round().to_int_clamped(),
        it.key_number,
        it.velocity,
      )
    )
  )
}

test "two passages that meet have just the notes of the whole, and a muted planet has no track" {
  var piece = Preset.nocturne.piece()
  first = notes_of(tracks_of(piece, 0, 96), 0.0)
  second = notes_of(tracks_of(piece, 96, 200), 8.0)
  whole = notes_of(tracks_of(piece, 0, 200), 0.0)
  expect first.size == 48 and second.size == 40 and (first + second).sorted() == whole.sorted()
  expect whole.count(note => note.3 == 64) == 8

  piece.system.put(Planet { ..piece.system.outward()[0], is_muted: true })
  left = tracks_of(piece, 0, 200)
  expect left.map(it => it.name) == ["Ember", "Iris", "Moss"] and notes_of(left, 0.0).size == 45
}

test "a planet that's lost in the glare throughout has no track" {
  piece = Piece { ..Preset.nocturne.piece(), has_glare: true }
  [track] = tracks_of(piece, 60, 80) else panic("one voice sounds")
  expect track.name == "Iris"
  expect track.notes.map(it => (it.key_number, it.start.round_to(3)))
    == [(69, 0.213), (74, 0.730), (79, 1.259)]
}

fn key_named(name: Str) -> Int {
  letters: List<Text> = ["C", "C♯", "D", "E♭", "E", "F", "F♯", "G", "G♯", "A", "B♭", "B"]
  octave = name[name.size - 1..].to_int() else panic("it has no octave")
  12 * (octave + 1) + (letters.find(name[..name.size - 1]) else panic("it has no letter"))
}

type From = Int where -1_000_000 <= it <= 999_000
type Days = Int where 10 <= it <= 400

test "any passage has the score's notes, at the pitches that the page names" (
  preset: Preset,
  speed: Speed,
  from: From,
  days: Days,
) {
  piece = preset.piece()
  passage = Passage { from, to: from + days }
  tracks = tracks_of(piece, from, from + days, speed: speed)
  for voice in piece.system.voices() {
    written = crossings(voice.track, piece.ring, passage.start(), passage.end())
    notes = tracks.filter(it => it.name == voice.planet.name).flat_map(it => it.notes)
    expect notes.map(it => (it.key_number, it.velocity == 64))
      == written.map(it => (key_named(piece.scale.note_name(it.pitch)), it.heading == :backward))
    for i, note in notes {
      seconds = (to_days(written[i].time) - F64(from)) / F64(speed.days_per_second)
      expect note.start.is_near(seconds, 0.0002)
    }
  }
}

test "a note that's crossed twice in one pulse is written twice, each with a length" {
  var piece = Preset.clockwork.piece()
  piece.ring = Preset.blank.piece().ring
  piece.ring.pin_tune(32, "5")

  // Turning the whole system puts Iris's standstill a hair beyond the note at 96°.
  stretch = piece.system.voices()[0].track.next_stretch(0)
  for planet in piece.system.outward() {
    orbit = planet.orbit.turned(96_000_001 - stretch.from)
    piece.system.put(Planet { ..planet, name: "木星", orbit, is_muted: planet.hue != :iris })
  }

  day = to_days(stretch.start).to_int_clamped()
  piece.passage = Passage { from: day - 5, to: day + 5 }
  round = round_of(piece, :fastest) else panic("it has a passage")
  expect pulse_at(round, round.cues[0].time) == pulse_at(round, round.cues[1].time)
  [track] = read_midi(midi_file(round)) else panic("one voice sounds")
  expect track.name == "木星" and track.notes.map(it => it.velocity) == [96, 64]
}

expect quantity(0) == [0] and quantity(128) == [0x81, 0] and quantity(16_383) == [0xff, 0x7f]
expect quantity(0x200000) == [0x81, 0x80, 0x80, 0]
