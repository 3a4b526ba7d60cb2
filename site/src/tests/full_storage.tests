// With the browser's storage full, another piece may not be kept, but one's own always is.
import json
import test_tabs { BrowserTab, css, open_tab }
import ../rules/piece { Piece }
import ../rules/presets { Preset }
import ../rules/shelf { Shelf }
import ../sound/speaker { Speaker }
import ./helpers { Listener, choose, note_count, saved_piece }

with test_tabs, Speaker = Listener {}

// Chromium keeps 5 Mi characters of a site's keys and values. The page's runtime has a short one
// that a test isn't shown, so a few dozen characters stay free, where a piece takes about 1,000.
const quota = 5 * 1024 * 1024 - 160

// Unlike `set_storage_full`, this still lets a value be replaced by one that's no longer.
fn fill(tab: BrowserTab, leaving: Int = 0) {
  tab.store(:local, "filler", "")
  used = tab.stored_keys(:local).sum(key => key.size + (tab.stored(:local, key) else "").size)
  tab.store(:local, "filler", "x".repeat(quota - used - leaving))
}

fn make_room(tab: BrowserTab) { tab.store(:local, "filler", none) }

fn warns(tab: BrowserTab) -> Bool {
  tab.is_visible("Your changes couldn't be saved on this device.")
}

fn saved_aside(tab: BrowserTab) -> List<Piece> {
  shelf = json.try_decode<Shelf>(tab.stored(:local, "shelf") else "") else return []
  shelf.pieces.filter_map(place => place)
}

fn open_mine_and_fill() -> (BrowserTab, Piece) {
  tab = open_tab("/")
  tab.click("Planets")
  tab.click("Remove Moss")
  fill(tab)
  (tab, saved_piece(tab))
}

fn change_a_link(tab: BrowserTab) {
  tab.visit("/#{Preset.blank.piece().code()}")
  tab.click("Planets")
  tab.click("Mute Ember")
}

test "with the storage full, another piece opens with a warning, and mine outlasts a reload" {
  set_time_limit(2m)
  (tab, mine) = open_mine_and_fill()
  is_linked = each(false, true)
  if is_linked { change_a_link(tab) } else { choose(tab, "One loop") }
  expect warns(tab) and note_count(tab) == (if is_linked { 0 } else { 5 })
  tab.reload()
  expect saved_piece(tab) == mine and note_count(tab) == 66 and tab.count(css(".world")) == 4
}

test "once there's room, the other piece is saved and mine is set aside" {
  set_time_limit(2m)
  (tab, mine) = open_mine_and_fill()
  if each(false, true) { change_a_link(tab) } else { choose(tab, "One loop") }
  if each(false, true) { tab.reload() }
  make_room(tab)
  choose(tab, "One loop")
  expect not warns(tab)
  tab.reload()
  expect note_count(tab) == 5 and saved_aside(tab).first() == mine
}
