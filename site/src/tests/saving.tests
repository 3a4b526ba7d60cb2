// A saved file has just the notes of one round, of the piece as it was at the press.
import test_tabs { BrowserTab, css, open_tab, wait }
import ../files/midi { ReadNote, read_midi }
import ../rules/system { Hue }
import ../sound/speaker { Speaker }
import ../sound/tape { Take, Tape }
import ./helpers { Listener, choose, heard, save, set_passage, signed_hertz, text_of }
import ./opening { open_on_touch_screen }
import ./playback { play_for, time_of }

// This keeps what it's given. test/saved_sound.py listens to the real one.
shared type FakeTape { takes: List<Take> = [], names: List<Text> = [], is_broken: Bool = false }

FakeTape is Tape {
  fn save(edit self, recorded: Take, name: Str) -> Tape.save {
    if @is_broken { return :failed }
    @takes.push(recorded)
    @names.push(name)
    :saved
  }
}

with test_tabs, Speaker = Listener {}, Tape = FakeTape {}

fn file_names(tab: BrowserTab) -> List<Text> { tab.downloads().map(file => file.name) + Tape.names }

test "Save MIDI downloads one round at the chosen speed, and leaves the playhead alone" {
  tab = open_tab("/")
  choose(tab, "One loop")
  tab.click("Repeat Ember's pass")
  tab.click("Pause")
  tab.press("l")
  tab.click("2×")
  save(tab, "MIDI")
  [file] = tab.downloads() else panic("there should be one file")
  [track] = read_midi(file.body) else panic("there should be one track")
  expect file.name == "Retrograde days -2 to 185.mid" and track.name == "Ember"
  expect track.notes.size == 15 and track.notes[5].start.is_near(6.199 / 2.0, 0.001)
  expect text_of(tab, ".day") == "Day 8" and Speaker.given.is_empty()
}

test "Hear alone makes no difference to the file, and nor does a change after the press" {
  tab = open_tab("/")
  set_passage(tab, "0", "200")
  tab.click("Coming reversals")
  tab.click("Hear Ember alone")
  tab.click("Passage")
  tab.click("Save MIDI")
  tab.click("Planets")
  tab.click("Mute Amber")
  expect tab.is_visible("Saving MIDI…") and file_names(tab).is_empty()
  wait(100ms)
  save(tab, "MIDI")
  expect tab.downloads().map(file => read_midi(file.body).sum(it => it.notes.size)) == [88, 45]
  expect tab.is_visible("Pause") and not tab.is_visible("Saving MIDI…")
}

test "with no passage, or no note to sound, the page says so and saves nothing" {
  label = each("sound", "MIDI")
  tab = open_tab("/")
  choose(tab, "One loop")
  save(tab, label)
  expect tab.has_text(css(".toasts"), "There's no passage to save.")
  if each(true, false) {
    set_passage(tab, "300", "310")
  } else {
    set_passage(tab, "-2", "185")
    tab.click("Planets")
    tab.click("Mute Ember")
  }

  save(tab, label)
  expect tab.has_text(css(".toasts"), "No note would sound") and file_names(tab).is_empty()
  expect not tab.is_visible("Cancel")
}

test "both files leave out the notes in the glare, and aren't made if that's all of them" {
  tab = open_tab("/")
  set_passage(tab, "60", "80")
  tab.click("Planets")
  tab.click("Sun's glare")
  for label in ["MIDI", "sound"] { save(tab, label) }
  [track] = read_midi(tab.downloads()[0].body) else panic("there should be one track")
  expect track.name == "Iris" and track.notes.map(it => it.key_number) == [69, 74, 79]
  expect Tape.takes[0].tones.map(
    it => (it.tone.hue, signed_hertz(it.tone), (it.start + 500) / 1000)
  ) == [(:iris, 440, 213), (:iris, 587, 730), (:iris, 784, 1259)]

  tab.click("Planets")
  tab.click("Mute Iris")
  save(tab, each("sound", "MIDI"))
  expect tab.has_text(css(".toasts"), "No note would sound") and file_names(tab).size == 2
}

test "the file and the speaker have the same round, with a scale, a mute, the glare and a passage" {
  set_time_limit(2m)
  tab = open_tab("/")
  tab.set_frame_rate(4)
  choose(tab, "Our own sky")
  tab.click("Notes")
  tab.type("Scale", "Aurora (Ryūkyū)")
  for label in ["Planets", "Mute Venus", "Sun's glare"] { tab.click(label) }
  set_passage(tab, "0", "365")
  save(tab, "MIDI")
  tracks = read_midi(tab.downloads()[0].body)
  expect tracks.map(it => (it.name, it.notes.size, it.notes.count(note => note.velocity == 64)))
    == [("Mercury", 41, 7), ("Mars", 33, 4), ("Jupiter", 7, 2)]
  expect tracks[0].notes[..4].map(it => it.key_number) == [78, 74, 69, 67]

  play_for(tab, "8×", time_of(365, "8×"))
  expect Speaker.given.size == 81
  for i, hue in [Hue.iris, Hue.ember, Hue.moss] {
    expect heard(hue) == tracks[i].notes.map(signed_hertz_of_key)
  }
}

// Key 69 is the A at 440 hertz, and a backward note has the lower velocity.
fn signed_hertz_of_key(note: ReadNote) -> Int {
  hertz = (440.0 * (F64(note.key_number - 69) / 12.0).exp2()).round().to_int_clamped()
  if note.velocity == 64 { -hertz } else { hertz }
}

test "Cancel saves nothing and gives the focus back, and the next save works" {
  label = each("sound", "MIDI")
  tab = open_tab("/")
  set_passage(tab, "0", "96")
  tab.press_in("Save {label}", "enter")
  wait(each(0ms, 15ms))
  tab.press_in("Cancel", "enter")
  wait(10s)
  expect file_names(tab).is_empty() and tab.is_focused("Save {label}")
  expect not tab.is_visible("Cancel") and text_of(tab, ".toast") == ""
  tab.press("enter")
  tab.press("enter")
  wait(10s)
  expect file_names(tab).size == 1
}

test "Save sound gives the tape one round, with no Play" {
  tab = open_tab("/")
  choose(tab, "One loop")
  set_passage(tab, "-2", "185")
  save(tab, "sound")
  expect file_names(tab) == ["Retrograde days -2 to 185.wav"]
  [Take { tones, length }] = Tape.takes else panic("there should be one take")
  expect tones.size == 15 and 15_580_000 <= length <= 23_590_000 and Speaker.given.is_empty()
  expect [0, 5].map(i => (signed_hertz(tones[i].tone), (tones[i].start + 500) / 1000))
    == [(294, 394), (-587, 6199)]
}

test "the music plays on without a planet that's muted meanwhile, and the sound file has it" {
  tab = open_tab("/")
  tab.set_frame_rate(4)
  set_passage(tab, "0", "3650")
  tab.click("Play")
  tab.click("Save sound")
  tab.click("Planets")
  tab.click("Mute Amber")
  wait(2s)
  [Take { tones, length }] = Tape.takes else panic("there should be one take")
  expect tones.size == 1605 and tones.count(it => it.tone.hue == :amber) == 753
  expect length >= 304_160_000 and file_names(tab).size == 1
  expect heard(:amber).is_empty() and heard(:ember) == [440, 587] and tab.is_visible("Pause")
}

test "a save that fails says so until that's dismissed, and the next one works" {
  tab = open_tab("/")
  set_passage(tab, "0", "96")
  Tape.is_broken = true
  save(tab, "sound")
  wait(1m)
  expect tab.has_text(css(".toasts"), "The sound file couldn't be made.")
  expect file_names(tab).is_empty() and not tab.is_visible("Cancel")
  Tape.is_broken = false
  save(tab, "sound")
  expect file_names(tab).size == 1
}

test "the progress and Cancel are in sight on a phone, and work by a finger from any tab" {
  tab = open_on_touch_screen(360, 740)
  set_passage(tab, "0", "96")
  tab.tap("Save sound")
  tab.tap("Planets")
  (cancel, play) = (tab.bounding_box("Cancel"), tab.bounding_box("Play"))
  expect tab.is_visible("Saving sound…") and cancel.x + cancel.width <= 360.0
  expect 0.0 <= cancel.y and cancel.y + cancel.height <= play.y
  tab.tap("Cancel")
  wait(10s)
  expect file_names(tab).is_empty() and not tab.is_visible("Cancel")
}
