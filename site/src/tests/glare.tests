// While the switch is on, a planet rests in the Sun's glare.
import codec
import json
import test_tabs { BrowserTab, css, open_blank_tab, open_tab }
import ../rules/passage { Passage }
import ../rules/piece { Piece }
import ../rules/presets { Preset }
import ../rules/system { Hue }
import ../sound/speaker { Speaker }
import ./helpers { choose, saved_piece, signed_hertz, text_of }
import ./recorder { Recorder, day_shown, listen, sounded, tune }

with test_tabs, Speaker = Recorder { began: Clock.monotonic() }

const switch = "Sun's glare"

// This opens the piece at the Planets tab, with the switch still off.
fn open_passage(preset: Preset, from: Int, to: Int) -> BrowserTab {
  tab = open_blank_tab()
  tab.store(:local, "piece", json.encode(Piece { ..preset.piece(), passage: Passage { from, to } }))
  tab.visit("/")
  tab.set_frame_rate(2)
  tab.click("Planets")
  tab
}

// The music starts 0.05 seconds after Play, and ends 0.025 seconds after Pause.
fn play_days(tab: BrowserTab, days: Int) {
  tab.click("32×")
  tab.click("Play")
  listen(25ms + 1s * days / 384)
  tab.click("Pause")
  listen(25ms)
}

fn is_on(tab: BrowserTab) -> Bool {
  tab.click("Planets")
  tab.is_checked(switch)
}

test "every round leaves out the same notes, from either home" {
  set_time_limit(5m)
  tab = open_passage(:nocturne, 0, 150)
  tab.click(switch)
  (other, rounds, total, counts) =
    each((Hue.amber, 20, 1020, [22, 10, 12, 7]), (Hue.tide, 2, 136, [30, 14, 11, 13]))
  if other == :tide { tab.click("Listen from Amber") }
  play_days(tab, rounds * 150)
  notes = Speaker.sounded
  expect notes.size == total
  for i, hue in [other, Hue.ember, Hue.iris, Hue.moss] {
    expect tune(hue).size == rounds * counts[i]
  }

  for i in total / rounds..total {
    earlier = notes[i - total / rounds]
    expect notes[i].tone == earlier.tone and notes[i].start - earlier.start == 1s * 150 / 384
  }
}

test "One loop's phrase sounds on one trip, and is lost in the glare on the next" {
  (from, is_switched, is_heard) = each((2100, true, true), (2800, true, false), (2800, false, true))
  tab = open_passage(:duet, from, from + 50)
  if is_switched { tab.click(switch) }
  play_days(tab, 100)
  phrase: List<Int> = if is_heard { [294, 330, 370, 440, 587] } else { [] }
  expect tune(:ember) == phrase + phrase and from <= day_shown(tab) <= from + 50
}

test "the switch is heard at once, and so is its Undo, while Iris keeps every note" {
  set_time_limit(3m)
  tab = open_passage(:nocturne, 60, 80)
  tab.click("Play")
  round = 1s * 20 / 12
  listen(round + each(250ms, 740ms))
  expect Speaker.sounded.count(it => it.start <= 50ms + round) == 8
  switched_at = Speaker.now()
  tab.click(switch)
  listen(round)
  undone_at = Speaker.now()
  tab.click("Undo")
  listen(round)
  expect not tab.is_checked(switch)

  others = Speaker.sounded.filter(it => it.tone.hue != :iris)
  expect not others.any(it => switched_at + 50ms < it.start <= undone_at)
  back = others.filter(it => undone_at + 50ms < it.start <= undone_at + 50ms + round)
  expect back.size == 5 and [Hue.amber, Hue.moss].all(hue => back.any(it => it.tone.hue == hue))
  expect sounded(:iris).size >= 9
  for i, note in sounded(:iris) {
    (hertz, seconds) = [(440, 0.213), (587, 0.730), (784, 1.259)][i % 3]
    expect signed_hertz(note.tone) == hertz
    expect (note.start - 50ms - round * (i / 3)).float_seconds().is_near(seconds, 0.001)
  }
}

test "Hear alone plays all of an inner planet's pass, though the switch is turned on meanwhile" {
  set_time_limit(2m)
  tab = open_tab("/")
  tab.set_frame_rate(2)
  tab.click("8×")
  tab.click("Hear Amber alone")
  tab.click("Planets")
  tab.click(switch)
  expect text_of(tab, ".lane.silent strong") == "Ember | Iris | Moss"
  listen(1s)
  expect tune(:amber)[..9] == [587, 523, 440, -440, -523, -587, 587, 523, 440]
}

test "the switch is redone, saved, shared and set aside with its piece" {
  set_time_limit(2m)
  tab = open_tab("/")
  expect not is_on(tab)
  for label in [switch, "Undo", "Redo"] { tab.click(label) }
  tab.reload()
  expect is_on(tab)

  tab.click("Share")
  link = tab.copied() else panic("nothing was copied")
  expect is_on(open_tab("/#{link.cut('#').1 else ""}", browser: "friend"))

  choose(tab, "Nocturne")
  expect not is_on(tab)
  choose(tab, "Set aside 1")
  expect is_on(tab)
  tab.click("Pieces")
  expect text_of(tab, ".set-aside small").ends_with("from Tide, with the Sun's glare")
}

test "an old save and an old link open with the switch off" {
  old_text = json.encode(Preset.duet.piece()).replace(`,"has_glare":false`, "")
  expect not old_text.contains("glare")
  tab = open_blank_tab()
  tab.store(:local, "piece", old_text)
  tab.visit("/")
  expect not is_on(tab) and tab.count(css(".lane")) == 1

  tab.click(switch)
  tab.visit("/#{codec.base64_url(old_text)}")
  expect not is_on(tab) and tab.has_text(css(".notice"), "This piece came from a link.")
}

test "the switch works by finger and keyboard on a phone, and its space bar doesn't play" {
  set_time_limit(2m)
  tab = open_blank_tab()
  tab.add_touch_screen()
  tab.visit("/")
  tab.resize(360, 740)
  tab.tap("Planets")
  tab.tap(switch)
  expect saved_piece(tab).has_glare
  tab.press_in(switch, "space")
  expect not saved_piece(tab).has_glare and tab.is_visible("Play")
  tab.press("ctrl+z")
  expect tab.is_checked(switch) and tab.is_focused(switch)
}
