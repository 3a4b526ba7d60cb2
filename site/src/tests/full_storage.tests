// With the browser's storage full, another piece may not be kept, but one's own always is.
import json
import random
import test_tabs { BrowserTab, css, open_tab }
import ../rules/piece { Piece }
import ../rules/presets { Preset }
import ../rules/shelf { Shelf }
import ../sound/speaker { Speaker }
import ./helpers {
  Listener, ask_to_remove, choose, note_count, saved_piece, set_aside_rows, text_of,
}
import ./opening { link_to, open_with_stored }

with test_tabs, Speaker = Listener {}

// Chromium keeps 5 Mi characters of a site's keys and values. The page's runtime has a short one
// that a test isn't shown, so a few dozen characters stay free, where a piece takes about 1,000.
const quota = 5 * 1024 * 1024 - 160

// Unlike `set_storage_full`, this still lets a value be replaced by one that's no longer.
fn fill(tab: BrowserTab, leaving: Int = 0) {
  tab.store(:local, "filler", "")
  used = tab.stored_keys(:local).sum(key => key.size + (tab.stored(:local, key) else "").size)
  tab.store(:local, "filler", "x".repeat(quota - used - leaving))
}

fn make_room(tab: BrowserTab) { tab.store(:local, "filler", none) }

fn warns(tab: BrowserTab) -> Bool {
  tab.is_visible("Your changes couldn't be saved on this device.")
}

fn saved_aside(tab: BrowserTab) -> List<Piece> {
  shelf = json.try_decode<Shelf>(tab.stored(:local, "shelf") else "") else return []
  shelf.pieces.filter_map(place => place)
}

fn open_mine_and_fill() -> (BrowserTab, Piece) {
  tab = open_tab("/")
  tab.click("Planets")
  tab.click("Remove Moss")
  fill(tab)
  (tab, saved_piece(tab))
}

fn change_a_link(tab: BrowserTab) {
  tab.visit(link_to(Preset.blank.piece()))
  tab.click("Planets")
  tab.click("Mute Ember")
}

test "with the storage full, another piece opens with a warning, and mine outlasts a reload" {
  set_time_limit(2m)
  (tab, mine) = open_mine_and_fill()
  is_linked = each(false, true)
  if is_linked { change_a_link(tab) } else { choose(tab, "One loop") }
  expect warns(tab) and note_count(tab) == (if is_linked { 0 } else { 5 })
  tab.reload()
  expect saved_piece(tab) == mine and note_count(tab) == 66 and tab.count(css(".world")) == 4
}

test "once there's room, the other piece is saved and mine is set aside" {
  set_time_limit(2m)
  (tab, mine) = open_mine_and_fill()
  if each(false, true) { change_a_link(tab) } else { choose(tab, "One loop") }
  if each(false, true) { tab.reload() }
  make_room(tab)
  choose(tab, "One loop")
  expect not warns(tab)
  tab.reload()
  expect note_count(tab) == 5 and saved_aside(tab).first() == mine
}

test "removing an older piece makes room, and removing mine gives it up for good" {
  set_time_limit(2m)
  tab = open_tab("/")
  tab.click("New phrase for Ember")
  older = saved_piece(tab)
  choose(tab, "Nocturne")
  tab.click("Planets")
  tab.click("Remove Moss")
  mine = saved_piece(tab)
  fill(tab)
  choose(tab, "One loop")
  (number, kept) = each((1, mine), (2, older))
  ask_to_remove(tab, number)
  tab.click("Remove")
  expect saved_piece(tab) == Preset.duet.piece() and saved_aside(tab) == [kept]
}

test "my piece is kept as it was last saved, though a later change to it wasn't" {
  set_time_limit(2m)
  (tab, mine) = open_mine_and_fill()
  tab.click("Undo")
  expect warns(tab) and tab.count(css(".world")) == 5
  choose(tab, "One loop")
  expect saved_piece(tab) == mine
}

test "my piece is set aside both with and without a change that couldn't be saved" {
  set_time_limit(2m)
  (tab, _) = open_mine_and_fill()
  tab.click("Add a planet")
  expect warns(tab)
  choose(tab, "One loop")
  make_room(tab)
  choose(tab, "Empty sky")
  tab.reload()
  expect saved_piece(tab) == Preset.blank.piece() and note_count(tab) == 0
  expect set_aside_rows(tab) == [
    ("Set aside 2", "66 notes and 4 planets, from Tide"),
    ("Set aside 1", "66 notes and 5 planets, from Tide"),
  ]
}

test "while there's no room to set my piece aside, no edit is saved, even after an Undo back to it" {
  set_time_limit(2m)
  (tab, _) = open_mine_and_fill()
  choose(tab, "One loop")
  tab.click("Undo")
  tab.click("Remove Iris")
  expect tab.count(css(".world")) == 3 and warns(tab)
  tab.reload()
  expect text_of(tab, "[aria-label=Home] button") == "Amber | Tide | Ember | Iris"
}

test "a piece that's waiting for room gives way to another tab's work" {
  set_time_limit(2m)
  (tab, mine) = open_mine_and_fill()
  choose(tab, "One loop")
  make_room(tab)
  other = open_tab("/")
  choose(other, "Empty sky")
  expect note_count(tab) == 0
  choose(tab, "One loop")
  expect saved_piece(tab) == Preset.duet.piece() and saved_aside(tab) == [mine]
}

test "where nothing can be stored, the page warns, and pieces are still set aside until it closes" {
  tab = open_tab("/")
  tab.set_storage_full(true)
  tab.click("Planets")
  tab.click("Remove Moss")
  choose(tab, "One loop")
  expect warns(tab) and note_count(tab) == 5
  choose(tab, "Set aside 1")
  expect note_count(tab) == 66 and tab.count(css(".world")) == 4
}

test "the page works when its storage is damaged, or full" {
  tab = open_with_stored("piece", "nonsense")
  tab.set_storage_full(true)
  tab.click("Listen from Moss")
  expect tab.is_visible("Moss · home")
}

type Step =
  | compose
  | undo
  | redo
  | reload
  | choose_ready_made
  | change_link
  | choose_set_aside
  | fill
  | make_room

test "a saved piece that's left for another stays in the storage, however little room there is" {
  set_time_limit(4m)
  var chance = random.new(each(0..4))
  (tab, _) = open_mine_and_fill()
  tab.click("Coming reversals")
  var left = List<Piece>()
  for number in 0..25 {
    step = Step.all[chance.below(Step.all.size)]
    own = saved_piece(tab)
    match step {
      :compose => tab.click("New phrase for Ember")
      :undo => tab.press("ctrl+z")
      :redo => tab.press("ctrl+shift+z")
      :reload => {
        tab.reload()

        // A piece that comes back as the open one may be changed like any other.
        if not saved_aside(tab).has(own) { left.retain(piece => piece != own) }
      }
      :choose_ready_made => choose(tab, ["One loop", "Empty sky", "Nocturne"][chance.below(3)])
      :change_link => {
        var linked = Preset.blank.piece()
        linked.ring.pin_tune(number, "9")
        tab.visit(link_to(linked))
        tab.click("New phrase for Ember")
      }
      :choose_set_aside => {
        tab.click("Pieces")
        if tab.count(css(".set-aside")) == 0 {
          tab.press("escape")
          continue
        }

        tab.click(css(".set-aside:last-child .piece"))
      }
      :fill => fill(tab, leaving: 400 * chance.below(5))
      :make_room => make_room(tab)
    }

    is_left = step is :choose_ready_made | :change_link | :choose_set_aside
    if is_left and not Preset.all.any(preset => preset.piece() == own) { left.push(own) }
    kept = saved_aside(tab) + [saved_piece(tab)]
    expect left.all(piece => kept.has(piece))
  }

  expect not left.is_empty()
}
