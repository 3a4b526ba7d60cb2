// Nothing that a person has composed is lost to a look at another piece.
import json
import random
import test_tabs { BrowserTab, css, open_blank_tab, open_tab }
import ../rules/piece { Piece }
import ../rules/presets { Preset }
import ../rules/shelf { Shelf }
import ../sound/speaker { Speaker }
import ./helpers { Listener, choose, saved_piece, text_of }

with test_tabs, Speaker = Listener {}

test "one's own piece outlasts a look at another, and a reload" {
  tab = open_tab("/")
  tab.click("New phrase for Ember")
  if each(true, false) {
    choose(tab, "One loop")
  } else {
    tab.visit("/#{Preset.almanac.piece().code()}")
    tab.click("Listen from Mars")
  }

  tab.reload()
  tab.click("Pieces")
  expect tab.count(css("[role=menuitem]")) == Preset.all.size + 1
  tab.click(css("[role=menuitem]", showing: "Set aside 1"))
  expect text_of(tab, ".reversals .ember b") == "D4 F4 G4 A4 D5"
}

fn count_set_aside(tab: BrowserTab) -> Int {
  tab.click("Pieces")
  count = tab.count(css("[role=menuitem]", showing: "Set aside"))
  tab.press("escape")
  count
}

// The oldest is the last in the menu.
fn choose_set_aside(tab: BrowserTab, number: Int) {
  tab.click("Pieces")
  tab.click(css("[role=menuitem]:nth-last-of-type({number})", showing: "Set aside {number}"))
}

// Each ring that's made here is different, and none is a ready-made piece's.
fn tune_number(number: Int) -> Piece {
  var piece = Preset.blank.piece()
  piece.ring.pin_tune(number, "9")
  piece
}

type Step = compose | undo | reload | choose_ready_made | change_link | choose_set_aside

test "every piece that was left for another can be had back, whatever happens next" {
  set_time_limit(3m)

  // Loading the page is slow, so this has a few long sittings in place of many short ones.
  var chance = random.new(each(0..3))
  steps = List.filled_by(30, _ => Step.all[chance.below(Step.all.size)])
  tab = open_blank_tab()
  tab.store(:local, "piece", json.encode(tune_number(0)))
  tab.visit("/")
  var left = List<Piece>()
  for i, step in steps {
    own = saved_piece(tab)
    match step {
      :compose => tab.click("New phrase for Ember")
      :undo => tab.press("ctrl+z")
      :reload => tab.reload()
      :choose_ready_made => choose(tab, "Empty sky")
      :change_link => {
        tab.visit("/#{tune_number(i + 1).code()}")
        tab.click("New phrase for Ember")
      }
      :choose_set_aside => {
        if count_set_aside(tab) == 0 { continue }
        choose_set_aside(tab, 1)
      }
    }

    is_left = step is :choose_ready_made | :change_link | :choose_set_aside
    if is_left and own != Preset.blank.piece() { left.push(own) }
  }

  tab.reload()
  var found: List<Piece> = [saved_piece(tab)]
  for number in 1..=count_set_aside(tab) {
    choose_set_aside(tab, number)
    found.push(saved_piece(tab))
  }

  expect left.all(piece => found.has(piece))
}

test "on a phone, the oldest of many pieces is still in reach" {
  var shelf = Shelf()
  for number in 0..30 { shelf.set_aside(tune_number(number)) }
  tab = open_blank_tab()
  tab.store(:local, "shelf", json.encode(shelf))
  tab.resize(360, 740)
  tab.visit("/")
  tab.click("Pieces")
  menu = tab.bounding_box(css("[role=menu]"))
  expect menu.y >= 0.0 and menu.y + menu.height <= 740.0
  tab.press("end")
  expect tab.texts(css("[role=menuitem]:focus small")) == ["1 note and 2 planets, from Tide"]
  tab.press("enter")
  expect saved_piece(tab) == tune_number(0)
}

test "Undo goes all the way back, after a key has been held down for ten seconds" {
  set_time_limit(3m)
  tab = open_blank_tab()
  tab.store(:local, "piece", json.encode(tune_number(0)))
  tab.visit("/")
  tab.click("Notes")
  tab.click("Clear the whole ring")
  for _ in 0..300 { tab.press("h") }
  for _ in 0..301 { tab.press("ctrl+z") }
  expect saved_piece(tab) == tune_number(0) and tab.is_disabled("Undo")
}

test "two tabs share one list of the pieces that are set aside" {
  tabs = [open_tab("/"), open_tab("/")]
  var left = List<Piece>()
  for tab in tabs {
    tab.click("New phrase for Ember")
    left.push(saved_piece(tab))
    choose(tab, "Empty sky")
  }

  for i, tab in tabs {
    choose_set_aside(tab, 2 - i)
    expect saved_piece(tab) == left[1 - i]
  }
}
