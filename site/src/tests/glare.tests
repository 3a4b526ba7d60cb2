// While the switch is on, a planet rests in the Sun's glare.
import codec
import json
import test_tabs { BrowserTab, css, open_tab }
import ../rules/presets { Preset }
import ../rules/system { Hue }
import ../sound/speaker { Speaker, Tone }
import ./helpers { choose, number_in, place_of, saved_piece, signed_hertz, text_of }
import ./opening { open_on_touch_screen, open_passage, open_with_stored }
import ./playback { listen, play_for, start_delay, time_of }
import ./recorder { Recorder, day_shown, sounded, tune }

with test_tabs, Speaker = Recorder { began: Clock.monotonic() }

const switch = "Sun's glare"

fn flip_switch(tab: BrowserTab) {
  tab.click("Planets")
  tab.click(switch)
}

fn is_on(tab: BrowserTab) -> Bool {
  tab.click("Planets")
  tab.is_checked(switch)
}

// Says for each of a lane's notes between two days whether it's hollow.
fn hollows(tab: BrowserTab, hue: Hue, from: Int, to: Int) -> List<Bool> {
  sheet = ".lane.{hue.name} .sheet"
  now = number_in(tab, ".ruler g", "data-tick") / 86_400_000.0
  var found = List<Bool>()
  for number in 1..=tab.count(css("{sheet} > path")) {
    note = "{sheet} > path:nth-of-type({number})"
    day = now + (place_of(tab, sheet).0 + place_of(tab, note).0 - 150.0) / 1.3
    if day > F64(to) { break }
    if day > F64(from) { found.push(tab.count(css("{note}.hollow")) == 1) }
  }

  found
}

test "the score's hollow notes are just those that aren't heard, and its key says so" {
  set_time_limit(3m)
  tab = open_passage(Preset.nocturne.piece(), 0, 150)
  key_words = "○ left out in the Sun's glare"
  expect tab.count(css(".hollow")) == 0 and not tab.is_visible(key_words)
  play_for(tab, "32×", time_of(150, "32×"))
  in_full = replace(edit Speaker.sounded, [])
  tab.click("Back to the start")
  flip_switch(tab)
  play_for(tab, "32×", time_of(150, "32×"))
  expect in_full.size == 72 and Speaker.sounded.size == 51 and tab.is_visible(key_words)
  for (hue, count) in [(Hue.amber, 15), (Hue.ember, 0), (Hue.iris, 0), (Hue.moss, 6)] {
    (written, are_hollow) = (in_full.filter(it => it.tone.hue == hue), hollows(tab, hue, 0, 150))
    expect are_hollow.size == written.size and are_hollow.count(it => it) == count
    var solid = List<Tone>()
    for i, note in written {
      if not are_hollow[i] { solid.push(note.tone) }
    }

    expect sounded(hue).map(it => it.tone) == solid
  }

  expect tab.count(css(".backward")) > 0 and tab.count(css(".backward.hollow")) == 0
}

test "a note that's left out makes no ripple" {
  is_switched = each(false, true)
  tab = open_passage(Preset.nocturne.piece(), 60, 80)
  if is_switched { flip_switch(tab) }
  play_for(tab, "32×", time_of(19, "32×"))
  expect tab.count(css(".ripple.iris")) == 1
  expect (tab.count(css(".ripple.amber, .ripple.moss")) == 0) == is_switched
}

test "the glow reaches 15° to each side of the Sun, and follows it" {
  tab = open_passage(Preset.nocturne.piece(), 0, 150)
  expect tab.count(css(".glare")) == 0
  flip_switch(tab)

  // The ring's outside is 396.5 from the center.
  outline = tab.attribute(css(".glare"), "d") else panic("there's no glow")
  expect outline.starts_with("M382.99,102.62 A396.5,396.5 0 0 0 382.99,-102.62 ")
  for shortcut in ["0", "l", "h"] {
    tab.press(shortcut)
    (x, y) = place_of(tab, ".sun")
    turn = y.atan2(x).to_degrees().floor_mod(360.0)
    text = tab.attribute(css(".glare"), "transform") else panic("the glow isn't turned")
    expect text[7..text.size - 1].to_float()?.is_near(turn, 0.02) == true
  }
}

test "every round leaves out the same notes, from either home" {
  set_time_limit(5m)
  tab = open_passage(Preset.nocturne.piece(), 0, 150)
  flip_switch(tab)
  (other, rounds, total, counts) =
    each((Hue.amber, 20, 1020, [22, 10, 12, 7]), (Hue.tide, 2, 136, [30, 14, 11, 13]))
  if other == :tide { tab.click("Listen from Amber") }
  play_for(tab, "32×", time_of(rounds * 150, "32×"))
  notes = Speaker.sounded
  expect notes.size == total
  for i, hue in [other, Hue.ember, Hue.iris, Hue.moss] {
    expect tune(hue).size == rounds * counts[i]
  }

  for i in total / rounds..total {
    earlier = notes[i - total / rounds]
    expect notes[i].tone == earlier.tone and notes[i].start - earlier.start == time_of(150, "32×")
  }
}

test "One loop's phrase sounds on one trip, and is lost in the glare on the next" {
  (from, is_switched, is_heard) = each((2100, true, true), (2800, true, false), (2800, false, true))
  tab = open_passage(Preset.duet.piece(), from, from + 50)
  if is_switched { flip_switch(tab) }
  play_for(tab, "32×", time_of(100, "32×"))
  phrase: List<Int> = if is_heard { [294, 330, 370, 440, 587] } else { [] }
  expect tune(:ember) == phrase + phrase and from <= day_shown(tab) <= from + 50
  expect hollows(tab, :ember, from, from + 50) == List.filled(5, not is_heard)
}

test "the switch is heard at once, and so is its Undo, while Iris keeps every note" {
  set_time_limit(3m)
  tab = open_passage(Preset.nocturne.piece(), 60, 80)
  tab.click("Play")
  round = time_of(20, "1×")
  listen(round + each(250ms, 740ms))
  expect Speaker.sounded.count(it => it.start <= start_delay + round) == 8
  switched_at = Speaker.now()
  flip_switch(tab)
  listen(round)
  undone_at = Speaker.now()
  tab.click("Undo")
  listen(round)
  expect not tab.is_checked(switch)

  others = Speaker.sounded.filter(it => it.tone.hue != :iris)
  expect not others.any(it => switched_at + 50ms < it.start <= undone_at)
  back = others.filter(it => undone_at + 50ms < it.start <= undone_at + 50ms + round)
  expect back.size == 5 and [Hue.amber, Hue.moss].all(hue => back.any(it => it.tone.hue == hue))
  expect sounded(:iris).size >= 9
  for i, note in sounded(:iris) {
    (hertz, seconds) = [(440, 0.213), (587, 0.730), (784, 1.259)][i % 3]
    expect signed_hertz(note.tone) == hertz
    expect (note.start - start_delay - round * (i / 3)).float_seconds().is_near(seconds, 0.001)
  }
}

test "Hear alone plays all of an inner planet's pass, though the switch is turned on meanwhile" {
  set_time_limit(2m)
  tab = open_tab("/")
  tab.set_frame_rate(2)
  tab.click("8×")
  tab.click("Hear Amber alone")
  flip_switch(tab)
  expect text_of(tab, ".lane.silent strong") == "Ember | Iris | Moss"
  listen(1s)
  expect tune(:amber)[..9] == [587, 523, 440, -440, -523, -587, 587, 523, 440]
}

test "the switch is redone, saved, shared and set aside with its piece" {
  set_time_limit(2m)
  tab = open_tab("/")
  expect not is_on(tab)
  for label in [switch, "Undo", "Redo"] { tab.click(label) }
  tab.reload()
  expect is_on(tab)

  tab.click("Share")
  link = tab.copied() else panic("nothing was copied")
  expect is_on(open_tab("/#{link.cut('#').1 else ""}", browser: "friend"))

  choose(tab, "Nocturne")
  expect not is_on(tab)
  choose(tab, "Set aside 1")
  expect is_on(tab)
  tab.click("Pieces")
  expect text_of(tab, ".set-aside small").ends_with("from Tide, with the Sun's glare")
}

test "an old save and an old link open with the switch off" {
  old_text = json.encode(Preset.duet.piece()).replace(`,"has_glare":false`, "")
  expect not old_text.contains("glare")
  tab = open_with_stored("piece", old_text)
  expect not is_on(tab) and tab.count(css(".lane")) == 1

  flip_switch(tab)
  tab.visit("/#{codec.base64_url(old_text)}")
  expect not is_on(tab) and tab.has_text(css(".notice"), "This piece came from a link.")
}

test "the switch works by finger and keyboard on a phone, and its space bar doesn't play" {
  set_time_limit(2m)
  tab = open_on_touch_screen(360, 740)
  tab.tap("Planets")
  tab.tap(switch)
  expect saved_piece(tab).has_glare
  tab.press_in(switch, "space")
  expect not saved_piece(tab).has_glare and tab.is_visible("Play")
  tab.press("ctrl+z")
  expect tab.is_checked(switch) and tab.is_focused(switch)
}
