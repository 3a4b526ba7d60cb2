import test_tabs { open_tab, role, wait }
import ../sound/speaker { Speaker }
import ./helpers { Listener, has_note, note_count, text_of, tones }
import ./playback { play }

with test_tabs, Speaker = Listener {}

test "the close-up shows a constellation's notes, and changes them in the chosen scale" {
  tab = open_tab("/")
  tab.click("Notes")
  tab.type("Part of the sky", "Gemini")
  expect tab.is_checked(role(:radio, "F5 at 90°")) and tab.is_checked("Rest at 99°")
  tab.type("Scale", "Dawn (major)")
  tab.click(role(:radio, "F♯4 at 93°"))
  tab.click("Rest at 96°")
  expect has_note(tab, "F♯4 at 93°") and tones().map(tone => tone.hertz.round()) == [370.0]
  tab.click("Undo")
  expect tab.is_checked(role(:radio, "B5 at 96°"))
  tab.click("Redo")
  tab.click("Coming reversals")
  expect text_of(tab, ".reversals .ember b") == "A4 D5 E5 F♯4"
}

test "an empty ring is silent, but its reversals are still marked" {
  tab = open_tab("/")
  tab.set_frame_rate(4)
  tab.click("Notes")
  tab.click("Clear the whole ring")
  expect note_count(tab) == 0 and tab.is_disabled("Clear the whole ring")
  tab.click("Coming reversals")
  play(tab, "8×")
  wait(1s)
  expect tones().is_empty() and text_of(tab, ".lane.ember small") == "going backward"
  expect text_of(tab, ".reversals .ember p") == "Ember has no notes to retrace"
}
