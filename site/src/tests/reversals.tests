import test_tabs { becomes_true, css, open_tab, wait }
import ../rules/crossing { crossings }
import ../rules/presets { Preset }
import ../rules/pass { pass_at }
import ../rules/units { ticks_per_day }
import ../sound/speaker { Speaker }
import ./helpers { Listener, choose, heard, text_of, tones }
import ./opening { link_to }
import ./playback { play }

with test_tabs, Speaker = Listener {}

test "a reversal is listed with its place, its days and its phrase" {
  tab = open_tab("/")
  expect text_of(tab, ".reversals .ember p") == "Ember retraces A4 D5 F5 G5 C6"
  expect text_of(tab, ".reversals .ember small") == "in Taurus, days 63 to 138"
}

test "our own sky's reversals are where a skywatcher finds them" {
  tab = open_tab("/")
  choose(tab, "Our own sky")
  expect text_of(tab, ".reversals strong") == "Mercury | Venus | Mars | Jupiter"
  expect tab.texts(css(".reversals small")).map(place => Text(place.cut(',').0))
    == ["in Aquarius", "in Taurus", "in Leo", "in Cancer"]
  expect text_of(tab, ".reversals .ember small") == "in Leo, days 13 to 86"
}

test "Amber turns back in Pisces, then Ophiuchus, then Leo" {
  tab = open_tab("/")
  tab.set_frame_rate(4)
  play(tab, "32×")
  for place in ["Pisces, days 183 to 216", "Ophiuchus, days 435 to 467", "Leo, days 686 to 719"] {
    expect becomes_true(1s, () => text_of(tab, ".reversals .amber small") == "in {place}")
  }
}

test "a new phrase is heard alone, three times over, and then the others come back" {
  tab = open_tab("/")
  tab.set_frame_rate(4)
  tab.click("New phrase for Ember")
  expect text_of(tab, ".reversals .ember b") == "D4 F4 G4 A4 D5"
  tab.click("8×")
  tab.click("Hear Ember alone")
  expect text_of(tab, ".lane.silent strong") == "Amber | Iris | Moss"
  wait(2500ms)
  expect tones()[..15].all(tone => tone.hue == :ember)
  expect heard(:ember)[..15]
    == [294, 349, 392, 440, 587, -587, -440, -392, -349, -294, 294, 349, 392, 440, 587]
  expect not heard(:amber).is_empty() and text_of(tab, ".lane.silent strong") == ""
}

test "New phrase goes through six phrases, and then starts again" {
  tab = open_tab("/")
  for phrase in [
    "D4 F4 G4 A4 D5", "C6 G5 F5 D5 A4", "G4 C5 D5 A5 G5", "G5 D5 A5 C5 A4", "D5 A4 F5 C5 G4",
    "F4 A4 C5 F5 A5", "D4 F4 G4 A4 D5",
  ] {
    tab.click("New phrase for Ember")
    expect text_of(tab, ".reversals .ember b") == phrase
  }
}

test "Hear alone starts at the pass, and the others lose no note after it" {
  piece = Preset.clockwork.piece()
  tab = open_tab(link_to(piece))
  tab.set_frame_rate(4)
  tab.click("32×")
  soloist = piece.system.voices()[each(0, 4)]
  tab.click("Hear {soloist.planet.name} alone")
  pass = pass_at(soloist.track, 0)
  expect text_of(tab, ".day") == "Day {pass.enters.floor_div(ticks_per_day)}"
  wait(1s)
  for voice in piece.system.voices() {
    from = if voice == soloist { pass.enters } else { pass.leaves }
    written = crossings(voice.track, piece.ring, from, pass.leaves + 120 * ticks_per_day)
    played = tones().filter(tone => tone.hue == voice.planet.hue)
    expect 5 <= written.size <= played.size
    expect played[..written.size].map(tone => (tone.hertz, tone.sound.heading))
      == written.map(note => (piece.scale.hertz(note.pitch), note.heading))
  }
}

test "a solo ends early if it's pressed again, or home moves, or the playhead jumps" {
  tab = open_tab("/")
  tab.set_frame_rate(4)
  tab.click("Hear Moss alone")
  tab.click(each("Hear Moss alone", "Listen from Moss", "Listen from Iris", "Back to the start"))
  wait(2s)
  expect not heard(:amber).is_empty()
}

test "a muted planet can be heard alone, and muting a soloist ends its solo" {
  tab = open_tab("/")
  tab.click("Hear Moss alone")
  tab.click("Planets")
  tab.click("Mute Moss")
  expect text_of(tab, ".lane.silent strong") == "Moss"
  tab.click("Coming reversals")
  tab.click("Hear Moss alone")
  expect text_of(tab, ".lane.silent strong") == "Amber | Ember | Iris"
}

test "the ring and the list keep a reversal until its third crossing is over" {
  tab = open_tab("/")
  tab.set_frame_rate(4)
  shading = tab.attribute(css(".stretch.ember"), "d")
  play(tab, "8×")
  wait(1750ms)
  expect tab.attribute(css(".stretch.ember"), "d") == shading
  expect text_of(tab, ".reversals .ember small") == "in Taurus, days 63 to 138"

  // The next comes 722 days later, and 8° short of a full turn further on.
  wait(750ms)
  expect tab.attribute(css(".stretch.ember"), "d") != shading
  expect text_of(tab, ".reversals .ember small") == "in Taurus, days 785 to 860"
}

test "a solo that has been ended doesn't come back" {
  tab = open_tab("/")
  for label in ["Hear Moss alone", "Planets", "Mute Moss", "Mute Moss"] { tab.click(label) }
  expect text_of(tab, ".lane.silent strong") == ""
}

test "whatever ends a solo, the others go on sounding after it's undone" {
  tab = open_tab("/")
  tab.set_frame_rate(4)
  tab.click("Hear Moss alone")
  tab.click("Planets")
  match each(0..6) {
    0 => tab.click("Listen from Moss")
    1 => tab.click("Listen from Iris")
    2 => tab.click("Remove Moss")
    3 => tab.click("Mute Moss")
    4 => tab.type("Instrument of Moss", "Flute")
    else => tab.type("Orbit of Tide", "90")
  }

  tab.click("Undo")
  before = heard(:amber).size
  wait(2s)
  expect heard(:amber).size > before and text_of(tab, ".lane.silent strong") == ""
}
