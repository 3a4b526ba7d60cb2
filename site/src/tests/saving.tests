// A saved file has just the notes of one round, of the piece as it was at the press.
import test_tabs { BrowserTab, css, open_tab, wait }
import ../files/midi { read_midi }
import ../sound/speaker { Speaker }
import ./helpers { Listener, choose, set_passage, text_of }

with test_tabs, Speaker = Listener {}

fn save(tab: BrowserTab, label: Str) {
  tab.click("Passage")
  tab.click("Save {label}")
  wait(100ms)
}

test "Save MIDI downloads one round at the chosen speed, and leaves the playhead alone" {
  tab = open_tab("/")
  choose(tab, "One loop")
  tab.click("Repeat Ember's pass")
  tab.click("Pause")
  tab.press("l")
  tab.click("2×")
  save(tab, "MIDI")
  [file] = tab.downloads() else panic("there should be one file")
  [track] = read_midi(file.body) else panic("there should be one track")
  expect file.name == "Retrograde days -2 to 185.mid" and track.name == "Ember"
  expect track.notes.size == 15 and track.notes[5].start.is_near(6.199 / 2.0, 0.001)
  expect text_of(tab, ".day") == "Day 8" and Speaker.given.is_empty()
}

test "Hear alone makes no difference to the file, and nor does a change after the press" {
  tab = open_tab("/")
  set_passage(tab, "0", "200")
  tab.click("Coming reversals")
  tab.click("Hear Ember alone")
  tab.click("Passage")
  tab.click("Save MIDI")
  tab.click("Planets")
  tab.click("Mute Amber")
  expect tab.is_visible("Saving MIDI…") and tab.downloads().is_empty()
  wait(100ms)
  save(tab, "MIDI")
  expect tab.downloads().map(file => read_midi(file.body).sum(it => it.notes.size)) == [88, 45]
  expect tab.is_visible("Pause") and not tab.is_visible("Saving MIDI…")
}

test "with no passage, or no note to sound, the page says so and saves nothing" {
  label = "MIDI"
  tab = open_tab("/")
  choose(tab, "One loop")
  save(tab, label)
  expect tab.has_text(css(".toasts"), "There's no passage to save.")
  if each(true, false) {
    set_passage(tab, "300", "310")
  } else {
    set_passage(tab, "-2", "185")
    tab.click("Planets")
    tab.click("Mute Ember")
  }

  save(tab, label)
  expect tab.has_text(css(".toasts"), "No note would sound") and tab.downloads().is_empty()
  expect not tab.is_visible("Cancel")
}

test "Cancel saves nothing and gives the focus back, and the next save works" {
  label = "MIDI"
  tab = open_tab("/")
  set_passage(tab, "0", "96")
  tab.press_in("Save {label}", "enter")
  wait(each(0ms, 15ms))
  tab.press_in("Cancel", "enter")
  wait(10s)
  expect tab.downloads().is_empty() and tab.is_focused("Save {label}")
  expect not tab.is_visible("Cancel") and text_of(tab, ".toast") == ""
  tab.press("enter")
  tab.press("enter")
  wait(10s)
  expect tab.downloads().size == 1
}
