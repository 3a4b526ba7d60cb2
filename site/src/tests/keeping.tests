// Nothing that a person has composed is lost to a look at another piece.
import json
import test_tabs { BrowserTab, css, open_blank_tab, open_tab }
import ../rules/piece { Piece }
import ../rules/presets { Preset }
import ../sound/speaker { Speaker }
import ./helpers { Listener, choose, text_of }

with test_tabs, Speaker = Listener {}

test "one's own piece outlasts a look at another, and a reload" {
  tab = open_tab("/")
  tab.click("New phrase for Ember")
  if each(true, false) {
    choose(tab, "One loop")
  } else {
    tab.visit("/#{Preset.almanac.piece().code()}")
    tab.click("Listen from Mars")
  }

  tab.reload()
  tab.click("Pieces")
  expect tab.count(css("[role=menuitem]")) == Preset.all.size + 1
  tab.click(css("[role=menuitem]", showing: "Set aside 1"))
  expect text_of(tab, ".reversals .ember b") == "D4 F4 G4 A4 D5"
}

fn saved_piece(tab: BrowserTab) -> Piece {
  json.try_decode<Piece>(tab.stored(:local, "piece") else "") else panic("no piece is saved")
}

fn count_set_aside(tab: BrowserTab) -> Int {
  tab.click("Pieces")
  count = tab.count(css("[role=menuitem]", showing: "Set aside"))
  tab.press("escape")
  count
}

// Each ring that's made here is different, and none is a ready-made piece's.
fn tune_number(number: Int) -> Piece {
  var piece = Preset.blank.piece()
  piece.ring.pin_tune(number, "9")
  piece
}

type Step = compose | undo | reload | choose_ready_made | change_link | choose_set_aside
type Steps = List<Step> where it.size <= 6

test "every piece that was left for another can be had back, whatever happens next" (steps: Steps) {
  set_time_limit(15m)
  tab = open_blank_tab()
  tab.store(:local, "piece", json.encode(tune_number(0)))
  tab.visit("/")
  var left = List<Piece>()
  for i, step in steps {
    own = saved_piece(tab)
    match step {
      :compose => tab.click("New phrase for Ember")
      :undo => tab.press("ctrl+z")
      :reload => tab.reload()
      :choose_ready_made => choose(tab, "Empty sky")
      :change_link => {
        tab.visit("/#{tune_number(i + 1).code()}")
        tab.click("New phrase for Ember")
      }
      :choose_set_aside => if count_set_aside(tab) > 0 { choose(tab, "Set aside 1") }
    }

    is_left = step is :choose_ready_made | :change_link | :choose_set_aside
    if is_left and own != Preset.blank.piece() { left.push(own) }
  }

  tab.reload()
  var found: List<Piece> = [saved_piece(tab)]
  for number in 1..=count_set_aside(tab) {
    choose(tab, "Set aside {number}")
    found.push(saved_piece(tab))
  }

  expect left.all(piece => found.has(piece))
}
