// Nothing that a person has composed is lost to a look at another piece.
import json
import random
import test_tabs { BrowserTab, css, open_tab, wait }
import ../rules/piece { Piece }
import ../rules/presets { Preset }
import ../rules/shelf { Shelf }
import ../sound/speaker { Speaker }
import ./helpers {
  Listener, ask_to_remove, choose, ember_pass, heard, saved_piece, set_aside_rows, text_of,
}
import ./opening { link_to, open_as_own, open_with_stored }
import ./playback { play }

with test_tabs, Speaker = Listener {}

test "one's own piece outlasts a look at another, and a reload" {
  tab = open_tab("/")
  tab.click("New phrase for Ember")
  if each(true, false) {
    choose(tab, "One loop")
  } else {
    tab.visit(link_to(Preset.almanac.piece()))
    tab.click("Listen from Mars")
  }

  tab.reload()
  tab.click("Pieces")
  expect tab.count(css("[role=menuitem] .piece")) == Preset.all.size + 1
  tab.click(css("[role=menuitem]", showing: "Set aside 1"))
  expect text_of(tab, ".reversals .ember b") == "D4 F4 G4 A4 D5"
}

fn listed(tab: BrowserTab) -> List<Text> { set_aside_rows(tab).map(row => row.0) }

fn choose_set_aside(tab: BrowserTab, number: Int) {
  tab.click("Pieces")
  tab.click(css("[role=menuitem]:has(+ [aria-label='Remove Set aside {number}'])"))
}

// Each ring that's made here is different, and none is a ready-made piece's.
fn tune_number(number: Int) -> Piece {
  var piece = Preset.blank.piece()
  piece.ring.pin_tune(number, "9")
  piece
}

type Step = compose | undo | reload | choose_ready_made | change_link | choose_set_aside

test "every piece that was left for another can be had back, whatever happens next" {
  set_time_limit(3m)

  // Loading the page is slow, so this has a few long sittings in place of many short ones.
  var chance = random.new(each(0..3))
  steps = List.filled_by(30, _ => Step.all[chance.below(Step.all.size)])
  tab = open_as_own(tune_number(0))
  var left = List<Piece>()
  for i, step in steps {
    own = saved_piece(tab)
    match step {
      :compose => tab.click("New phrase for Ember")
      :undo => tab.press("ctrl+z")
      :reload => tab.reload()
      :choose_ready_made => choose(tab, "Empty sky")
      :change_link => {
        tab.visit(link_to(tune_number(i + 1)))
        tab.click("New phrase for Ember")
      }
      :choose_set_aside => {
        if listed(tab).is_empty() { continue }
        choose_set_aside(tab, 1)
      }
    }

    is_left = step is :choose_ready_made | :change_link | :choose_set_aside
    if is_left and own != Preset.blank.piece() { left.push(own) }
  }

  tab.reload()
  var found: List<Piece> = [saved_piece(tab)]
  for number in 1..=listed(tab).size {
    choose_set_aside(tab, number)
    found.push(saved_piece(tab))
  }

  expect left.all(piece => found.has(piece))
}

test "on a phone, the oldest of many pieces is still in reach" {
  var shelf = Shelf()
  for number in 0..30 { shelf.set_aside(tune_number(number)) }
  tab = open_with_stored("shelf", json.encode(shelf))
  tab.resize(360, 740)
  tab.click("Pieces")
  menu = tab.bounding_box(css("[role=menu]"))
  expect menu.y >= 0.0 and menu.y + menu.height <= 740.0
  for key in ["end", "up"] { tab.press(key) }
  expect tab.texts(css("[role=menuitem]:focus small")) == ["1 note and 2 planets, from Tide"]
  tab.press("enter")
  expect saved_piece(tab) == tune_number(0)
}

test "Undo goes all the way back, after a key has been held down for ten seconds" {
  set_time_limit(3m)
  tab = open_as_own(tune_number(0))
  tab.click("Notes")
  tab.click("Clear the whole ring")
  for _ in 0..300 { tab.press("h") }
  for _ in 0..301 { tab.press("ctrl+z") }
  expect saved_piece(tab) == tune_number(0) and tab.is_disabled("Undo")
}

test "two tabs share one list of the pieces that are set aside" {
  set_time_limit(2m)
  tabs = [open_tab("/"), open_tab("/")]
  var left = List<Piece>()
  for tab in tabs {
    tab.click("New phrase for Ember")
    left.push(saved_piece(tab))
    choose(tab, "Empty sky")
  }

  for i, tab in tabs {
    choose_set_aside(tab, 2 - i)
    expect saved_piece(tab) == left[1 - i]
  }
}

// This is how lists were saved before a piece could be removed.
fn open_with_three_set_aside() -> BrowserTab {
  pieces = [1, 2, 3].map(number => json.encode(tune_number(number))).join(",")
  open_with_stored("shelf", "\{\"pieces\":[{pieces}]}")
}

test "a set-aside piece goes only after a yes, and its number isn't used again" {
  set_time_limit(2m)
  tab = open_with_three_set_aside()
  ask_to_remove(tab, 2)
  expect tab.has_text(css("dialog"), "Remove Set aside 2?")
  expect tab.has_text(css("dialog"), "This can't be undone.")
  if each(true, false) { tab.click("Cancel") } else { tab.press("escape") }
  expect listed(tab) == ["Set aside 3", "Set aside 2", "Set aside 1"]

  other = open_tab("/")
  ask_to_remove(other, 2)
  for number in [2, 3] {
    ask_to_remove(tab, number)
    tab.click("Remove")
  }

  tab.reload()
  expect listed(tab) == ["Set aside 1"]
  tab.click("New phrase for Ember")
  own = saved_piece(tab)
  choose(tab, "Empty sky")
  other.click("Remove")
  expect listed(tab) == ["Set aside 4", "Set aside 1"]
  for (number, piece) in [(4, own), (1, tune_number(1))] {
    choose_set_aside(tab, number)
    expect saved_piece(tab) == piece
  }
}

test "a yes removes nothing once its number means another piece" {
  tab = open_with_three_set_aside()
  ask_to_remove(tab, 1)
  var afresh = Shelf()
  afresh.set_aside(tune_number(9))
  tab.store(:local, "shelf", json.encode(afresh))
  tab.click("Remove")
  expect listed(tab) == ["Set aside 1"]
}

test "removing the open piece's copy leaves the piece and its Undo alone" {
  set_time_limit(2m)
  tab = open_with_three_set_aside()
  choose_set_aside(tab, 2)
  ask_to_remove(tab, 2)
  tab.click("Remove")
  expect saved_piece(tab) == tune_number(2)
  tab.click("Undo")
  expect saved_piece(tab) == Preset.nocturne.piece()
    and listed(tab) == ["Set aside 3", "Set aside 1"]
}

test "an open piece whose copy was removed is set aside again, under a new number" {
  set_time_limit(2m)
  tab = open_tab("/")
  tab.click("Planets")
  tab.click("Remove Moss")
  choose(tab, "One loop")
  choose_set_aside(tab, 1)
  ask_to_remove(tab, 1)
  tab.click("Remove")
  expect listed(tab) == []
  choose(tab, "Clockwork")
  tab.reload()
  expect set_aside_rows(tab) == [("Set aside 2", "66 notes and 4 planets, from Tide")]
}

test "choosing the very piece that a link shows sets mine aside, and leaves it mine" {
  set_time_limit(2m)
  tab = open_tab("/")
  tab.click("New phrase for Ember")
  mine = saved_piece(tab)
  tab.visit(link_to(Preset.duet.piece()))
  choose(tab, "One loop")
  expect listed(tab) == ["Set aside 1"] and saved_piece(tab) == mine
  tab.click("Back to mine")
  expect text_of(tab, ".reversals .ember b") == "D4 F4 G4 A4 D5"
}

test "a piece can be removed by the keyboard or a finger, and the music plays on" {
  set_time_limit(2m)
  tab = open_with_three_set_aside()
  tab.set_frame_rate(4)
  play(tab, "8×")
  cuts = Speaker.take_back.calls.size
  if each(true, false) {
    tab.press_in("Pieces", "enter")
    for key in ["end", "enter"] { tab.press(key) }
    wait(1s)
    tab.press_in("Remove", "enter")
    expect tab.is_focused("Pieces")
  } else {
    tab.resize(360, 740)
    tab.tap("Pieces")
    tab.tap("Remove Set aside 1")
    wait(1s)
    tab.tap("Remove")
  }

  wait(1500ms)
  expect listed(tab) == ["Set aside 3", "Set aside 2"]
  expect heard(:ember)[..15] == ember_pass and Speaker.take_back.calls.size == cuts
}
