// These press the page's controls and read it back, for the page tests. opening.tests opens it, and
// playback.tests plays it.
import json
import test_tabs { BrowserTab, css, wait }
import ../rules/piece { Piece }
import ../rules/system { Hue }
import ../sound/speaker { Speaker, Tone }
import ../sound/waves { Sound }

// This has no clock, so the page goes by its own. The speaker in recorder.tests has one.
pub shared type Listener { pub given: List<(Tone, Int?)> = [] }

pub Listener is Speaker {
  fn wake(self) {}
  fn clock(self) -> Int? { none }
  fn prepare(self, _sound: Sound) {}
  fn play(edit self, tone: Tone, start: Int?) { @given.push((tone, start)) }

  fn take_back(edit self, after: Int) -> Int {
    @given.retain(it => (it.1 else after) <= after)
    after
  }
}

with test_tabs, Speaker = Listener {}

// Lists the tones that have begun.
pub fn tones() -> List<Tone> {
  now = Clock.monotonic_micros()
  Speaker.given.filter(it => (it.1 else now) <= now).map(it => it.0)
}

// This has a minus if the planet was going backward.
pub fn signed_hertz(tone: Tone) -> Int {
  hertz = tone.hertz.round().to_int_clamped()
  if tone.sound.heading == :forward { hertz } else { -hertz }
}

pub fn heard(hue: Hue) -> List<Int> { tones().filter(tone => tone.hue == hue).map(signed_hertz) }

// Ember's first stretch runs from 97° back to 82°, over the notes A4, D5, F5, G5 and C6.
pub const ember_pass = [
  440, 587, 698, 784, 1047, -1047, -784, -698, -587, -440, 440, 587, 698, 784, 1047,
]

pub fn text_of(tab: BrowserTab, selector: Str) -> Text { tab.texts(css(selector)).join(" | ") }

pub fn number_in(tab: BrowserTab, selector: Str, name: Str) -> F64 {
  tab.attribute(css(selector), name)?.to_float() else panic("{selector} has no {name}")
}

// Reads the x and y of a `translate(x,y)`.
pub fn place_of(tab: BrowserTab, selector: Str) -> (F64, F64) {
  transform = tab.attribute(css(selector), "transform") else panic("{selector} isn't placed")
  numbers = transform.replace("translate(", "").replace(")", "")
  [x, y] = numbers.split(',').list().filter_map(part => part.to_float())
    else panic("can't read {transform}")
  (x, y)
}

pub fn is_at(place: (F64, F64), x: F64, y: F64) -> Bool { (place.0 - x).hypot(place.1 - y) < 1.5 }

pub fn choose(tab: BrowserTab, title: Str) {
  tab.click("Pieces")
  tab.click(css("[role=menuitem]", showing: title))
}

// Lists the title and the summary of each set-aside piece, as Pieces shows them.
pub fn set_aside_rows(tab: BrowserTab) -> List<(Text, Text)> {
  tab.click("Pieces")
  (rows, summaries) = (tab.texts(css(".set-aside .piece")), tab.texts(css(".set-aside small")))
  tab.press("escape")
  List.filled_by(rows.size, i => (Text(rows[i].replace(summaries[i], "").trim()), summaries[i]))
}

pub fn ask_to_remove(tab: BrowserTab, number: Int) {
  tab.click("Pieces")
  tab.click("Remove Set aside {number}")
}

pub fn set_passage(tab: BrowserTab, from: Str, to: Str) {
  tab.click("Passage")
  tab.type("From", from)
  tab.type("To", to)
  tab.click("Set")
}

pub fn save(tab: BrowserTab, label: Str) {
  tab.click("Passage")
  tab.click("Save {label}")
  wait(100ms)
}

pub fn saved_piece(tab: BrowserTab) -> Piece {
  json.try_decode<Piece>(tab.stored(:local, "piece") else "") else panic("no piece is saved")
}

pub fn sky() -> Text { css("#sky") }

pub fn click_sky(tab: BrowserTab, x: F64, y: F64) {
  tab.point_at(sky(), x, y)
  tab.pointer_down()
  tab.pointer_up()
}

pub fn note_count(tab: BrowserTab) -> Int { tab.count(css("#sky .note")) }

pub fn has_note(tab: BrowserTab, label: Str) -> Bool {
  tab.count(css("[data-note='{label}']")) == 1
}
