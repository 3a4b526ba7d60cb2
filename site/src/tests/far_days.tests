// Far from day 0, the score, the speaker and a saved file still go by the planets' positions.
import test_tabs { css }
import ../files/midi { read_midi }
import ../rules/orbit { Orbit }
import ../rules/piece { Piece }
import ../rules/ring { Ring }
import ../rules/system { Planet, system_of }
import ../sound/speaker { Speaker }
import ./helpers { Listener, heard, save }
import ./opening { open_passage }
import ./playback { play_for }

with test_tabs, Speaker = Listener {}

// The only note is a D4 at 222°.
fn one_note() -> Piece {
  planets = [
    Planet(:tide, Orbit { radius: 30, phase: 0 }),
    Planet(:ember, Orbit { radius: 412, phase: 0 }),
  ]
  system = system_of(planets, :tide) else panic("they're well apart")
  var ring = Ring()
  ring.pin_tune(74, "0")
  Piece { system, ring, scale: :dusk }
}

test "a note that's 0.0015° inside a stretch sounds three times, 963,000 days ago" {
  tab = open_passage(one_note(), -963_410, -963_310)
  expect tab.count(css(".sheet .forward")) == 2 and tab.count(css(".sheet .backward")) == 1
  save(tab, "MIDI")
  [track] = read_midi(tab.downloads()[0].body) else panic("there should be one track")
  expect track.notes.map(note => (12.0 * note.start - 963_410.0).round_to(2))
    == [-963_379.53, -963_379.01, -963_338.63]
  play_for(tab, "8×", 1s)
  expect heard(:ember) == [294, -294, 294]
}

test "a note that the planet stops 0.005° short of is silent, a million days ago" {
  tab = open_passage(one_note(), -1_000_000, -999_900)
  expect tab.count(css(".sheet .backward")) == 0
  save(tab, "MIDI")
  expect tab.is_visible("No note would sound in this passage, so nothing was saved.")
  play_for(tab, "8×", 1s)
  expect heard(:ember).is_empty() and tab.downloads().is_empty()
}
