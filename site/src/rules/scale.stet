// Every scale has five notes on D, so that voices which meet by chance still sound well together.
import ./ring { Pitch }

pub table Scale | label: Str          | semitones: [Int; 5] {
  dusk          | "Dusk (minor)"      | [0, 3, 5, 7, 10]
  dawn          | "Dawn (major)"      | [0, 2, 4, 7, 9]
  frost         | "Frost (hirajōshi)" | [0, 2, 3, 7, 8]
  aurora        | "Aurora (Ryūkyū)"   | [0, 4, 5, 7, 11]
}

const letters: List<Text> = ["D", "E♭", "E", "F", "F♯", "G", "G♯", "A", "B♭", "B", "C", "C♯"]

fn Scale.semitones_above_d4(self, pitch: Pitch) -> Int { @semitones[pitch % 5] + 12 * (pitch / 5) }

// A4, at 440 hertz, is seven semitones above D4.
pub fn Scale.hertz(self, pitch: Pitch) -> F64 {
  440.0 * (F64(@semitones_above_d4(pitch) - 7) / 12.0).exp2()
}

// MIDI numbers its keys in semitones, and D4 is 62.
pub fn Scale.midi_key(self, pitch: Pitch) -> Int { 62 + @semitones_above_d4(pitch) }

// An octave's number changes at C, which is two semitones below D.
pub fn Scale.note_name(self, pitch: Pitch) -> Text {
  above = @semitones_above_d4(pitch)
  "{letters[above % 12]}{4 + (above + 2) / 12}"
}

expect Scale.dusk.hertz(3) == 440.0 and Scale.dusk.hertz(8) == 880.0
expect Scale.dawn.hertz(2).is_near(369.99, 0.01)
expect Scale.dusk.note_name(4) == "C5" and Scale.frost.note_name(9) == "B♭5"
