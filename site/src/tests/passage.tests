// A passage is set, refused, kept and undone like any other part of a piece.
import codec
import json
import test_tabs { BrowserTab, css, open_tab }
import ../rules/passage { Passage }
import ../rules/piece { Piece }
import ../rules/presets { Preset }
import ../sound/speaker { Speaker }
import ./helpers { Listener, choose, saved_piece, set_passage, text_of }
import ./opening { link_to }

with test_tabs, Speaker = Listener {}

fn days_shown(tab: BrowserTab) -> Text {
  tab.click("Passage")
  "{tab.value("From")} to {tab.value("To")}, {text_of(tab, ".day")}"
}

test "a bad passage is refused with the reason, and changes nothing" {
  tab = open_tab("/")
  set_passage(tab, "60", "144")
  for (from, to, reason) in [
    ("60", "69", "To must be at least 10 days after From."),
    ("144", "60", "To must be at least 10 days after From."),
    ("0", "3,651", "To can't be more than 3,650 days after From."),
    ("60.5", "144", "From must be a whole number of days."),
    ("999,995", "1,000,005", "To must be between −1,000,000 and 1,000,000."),
    ("60", "", "To must be a whole number of days."),
  ] {
    set_passage(tab, from, to)
    expect text_of(tab, ".refusal") == reason and text_of(tab, ".day") == "Day 60"
    expect saved_piece(tab).passage == Passage { from: 60, to: 144 }
    expect text_of(tab, ".length") == "The passage is days 60 to 144, and lasts 7 seconds at 1×."
  }

  tab.click("Undo")
  expect days_shown(tab) == " to , Day 60" and tab.is_disabled("Undo")
}

test "a good one is taken, and its seconds are shown at the chosen speed" {
  tab = open_tab("/")
  set_passage(tab, "", "")
  for (from, to, speed, words) in [
    ("60", "70", "32×", "60 to 70, and lasts 0.03 seconds"),
    ("0", "3,650", "½×", "0 to 3,650, and lasts 608.33 seconds"),
    ("−20", "20", "1×", "-20 to 20, and lasts 3.33 seconds"),
    ("90", "102", "1×", "90 to 102, and lasts 1 second"),
  ] {
    set_passage(tab, from, to)
    tab.click(speed)
    expect text_of(tab, ".length") == "The passage is days {words} at {speed}."
    expect text_of(tab, ".refusal") == ""
  }
}

test "a new passage moves the playhead unless it's inside, even by Undo, and Clear doesn't" {
  tab = open_tab("/")
  for _ in 0..10 { tab.press("l") }
  set_passage(tab, "60", "144")
  expect days_shown(tab) == "60 to 144, Day 100"
  set_passage(tab, "200", "300")
  expect days_shown(tab) == "200 to 300, Day 200"
  tab.click("Undo")
  expect days_shown(tab) == "60 to 144, Day 60"

  // Another edit leaves the days alone, and the playhead too.
  tab.press("j")
  tab.click("Listen from Ember")
  expect days_shown(tab) == "60 to 144, Day 50"
  tab.click("Clear")
  expect days_shown(tab) == " to , Day 50" and saved_piece(tab).passage is none
  tab.click("Undo")
  expect days_shown(tab) == "60 to 144, Day 60"
}

test "a reload, a link, another tab and the shelf all open it on its first day" {
  tab = open_tab("/")
  other = open_tab("/")
  set_passage(tab, "60", "144")
  expect days_shown(other) == "60 to 144, Day 60"
  tab.press("l")
  tab.reload()
  expect days_shown(tab) == "60 to 144, Day 60"

  tab.click("Share")
  link = "/#{tab.copied()?.cut('#').1 else ""}"
  friend = open_tab(link, browser: "friend")
  expect days_shown(friend) == "60 to 144, Day 60"
  friend.visit(link_to(Preset.duet.piece()))
  expect days_shown(friend) == " to , Day 0"
  for _ in 0..10 { friend.press("l") }
  friend.visit(link)
  expect days_shown(friend) == "60 to 144, Day 60"

  choose(tab, "One loop")
  expect days_shown(tab) == " to , Day 0"
  for _ in 0..10 { tab.press("l") }
  choose(tab, "repeating days 60 to 144")
  expect days_shown(tab) == "60 to 144, Day 60"
}

test "an old save has none, and a link with a bad one is refused" {
  text = json.encode(Piece { ..Preset.duet.piece(), passage: Passage { from: 60, to: 144 } })
  tab = open_tab("/#{codec.base64_url(text.replace(`"to":144`, `"to":69`))}")
  expect tab.has_text(css(".notice"), "can't be read")
  tab.store(:local, "piece", text.replace(`,"passage":{"from":60,"to":144}`, ""))
  tab.visit("/")
  tab.reload()
  expect days_shown(tab) == " to , Day 0" and tab.count(css(".lane")) == 1
}

test "it can be set by the keyboard, whose shortcuts leave the fields alone" {
  tab = open_tab("/")
  tab.press("l")
  tab.press_in("Coming reversals", "end")
  for key in ["tab", "tab", "0", "tab", "2", "0", "enter"] { tab.press(key) }
  expect tab.is_focused("To") and days_shown(tab) == "0 to 20, Day 10"
}
