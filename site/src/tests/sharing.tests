import test_tabs { css, open_tab, wait }
import ../sound/speaker { Speaker }
import ./helpers { Listener, choose, note_count, text_of }
import ./playback { play_for }

with test_tabs, Speaker = Listener {}

fn link_to_our_own_sky() -> Text {
  tab = open_tab("/", browser: "friend")
  choose(tab, "Our own sky")
  tab.click("Share")
  link = tab.copied() else panic("nothing was copied")
  "/#{link.cut('#').1 else ""}"
}

test "a ready-made piece starts from its beginning, and can be undone" {
  tab = open_tab("/")
  tab.click("Play")
  wait(200ms)
  tab.click("Pause")
  choose(tab, "One loop")
  expect note_count(tab) == 5 and text_of(tab, ".day") == "Day 0"
  expect text_of(tab, ".reversals p") == "Ember retraces D4 E4 F♯4 A4 D5"
  tab.click("Undo")
  expect tab.count(css(".lane")) == 4
}

test "a link opens the sender's piece, and leaves one's own alone" {
  link = link_to_our_own_sky()
  tab = open_tab("/")
  tab.click("Listen from Moss")
  tab.visit(link)
  expect tab.is_visible("Earth · home") and tab.is_disabled("Undo")
  tab.click("Back to mine")
  expect tab.is_visible("Moss · home")
}

test "changing a linked piece adopts it, and Undo leads back to one's own" {
  link = link_to_our_own_sky()
  tab = open_tab("/")
  tab.click("Listen from Moss")
  tab.visit(link)
  tab.click("Listen from Mars")
  expect tab.is_visible("Mars · home") and tab.address() == "/"
  tab.click("Undo")
  expect tab.is_visible("Earth · home")
  tab.click("Undo")
  expect tab.is_visible("Moss · home")
}

test "a link that was cut short says so" {
  tab = open_tab(link_to_our_own_sky().first_bytes(200))
  expect tab.has_text(css(".notice"), "can't be read") and tab.is_visible("Tide · home")
}

test "Dismiss takes away the notice and the link that can't be read, and leaves one's own piece" {
  link = link_to_our_own_sky()
  tab = open_tab("/")
  tab.click("Listen from Moss")
  tab.visit(link.first_bytes(200))
  expect tab.has_text(css(".notice"), "can't be read")
  tab.click("Dismiss")
  expect tab.count(css(".notice")) == 0 and tab.address() == "/" and tab.is_visible("Moss · home")
}

test "a link starts at day 0, even in a tab that has the page open" {
  tab = open_tab("/")
  play_for(tab, "32×", 150ms)
  tab.visit(link_to_our_own_sky())
  expect text_of(tab, ".day") == "Day 0"

  // Making it one's own doesn't go back there.
  play_for(tab, "32×", 150ms)
  day = text_of(tab, ".day")
  tab.click("Listen from Mars")
  expect text_of(tab, ".day") == day and day != "Day 0"
}
