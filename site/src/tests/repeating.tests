// Every round sounds just the passage's notes, each once, in the score's order and rhythm.
import test_tabs { BrowserTab, css, open_tab }
import ../rules/passage { Passage }
import ../rules/presets { Preset }
import ../rules/system { Hue }
import ../sound/speaker { Speaker }
import ./helpers {
  ember_pass, number_in, place_of, saved_piece, set_passage, signed_hertz, text_of,
}
import ./opening { open_passage }
import ./playback { cut_delay, listen, play, play_for, start_delay, time_of }
import ./recorder { Recorder, day_shown, tune }

with test_tabs, Speaker = Recorder { began: Clock.monotonic() }

// These are the notes of days 90 to 102, with their seconds at 1×.
const short_round: List<(Hue, Int, F64)> = [
  (:amber, 523, 0.014), (:ember, -784, 0.146), (:amber, 440, 0.690), (:moss, 440, 0.802),
  (:ember, -698, 0.897),
]

test "each round has the passage's notes at their moments, with no gap, at any speed" {
  set_time_limit(2m)
  (speed, per_second, rounds) =
    each(("½×", 0.5, 2), ("1×", 1.0, 3), ("8×", 8.0, 8), ("32×", 32.0, 64))
  tab = open_passage(Preset.nocturne.piece(), 90, 102)
  expect day_shown(tab) == 90
  play_for(tab, speed, time_of(12 * rounds, speed))
  expect Speaker.sounded.size == 5 * rounds and 90 <= day_shown(tab) <= 102
  for i, note in Speaker.sounded {
    (hue, hertz, seconds) = short_round[i % 5]
    expect note.tone.hue == hue and signed_hertz(note.tone) == hertz
    played = (note.start - start_delay).float_seconds() * per_second
    expect (played - F64(i / 5)).is_near(seconds, 0.001)
  }
}

test "a mute is heard at once and in all later rounds, and the other notes go on" {
  set_time_limit(2m)
  tab = open_passage(Preset.nocturne.piece(), 90, 102)
  tab.click("32×")
  tab.click("Planets")
  tab.click("Play")
  listen(each(500ms, 510ms, 520ms))
  muted_at = Speaker.now()
  tab.click("Mute Ember")
  listen(500ms)
  expect Speaker.sounded.all(it => it.tone.hue != :ember or it.start <= muted_at + 50ms)
  others = Speaker.sounded.filter(it => it.tone.hue != :ember)
  expect others.size >= 3 * 32
  for i, note in others {
    (hue, hertz, seconds) = short_round[[0, 2, 3][i % 3]]
    expect note.tone.hue == hue and signed_hertz(note.tone) == hertz
    expect ((note.start - start_delay).float_seconds() * 32.0 - F64(i / 3)).is_near(seconds, 0.001)
  }
}

test "Hear alone plays its whole pass beyond To, and the music then plays on" {
  set_time_limit(2m)
  tab = open_passage(Preset.nocturne.piece(), 60, 144)
  play(tab, "8×")
  listen(1800ms)
  expect tune(:ember) == ember_pass[5..10] + ember_pass[5..10]

  tab.click("Hear Ember alone")
  first = Speaker.sounded.count(it => it.start <= Speaker.now() + cut_delay)
  listen(2500ms)
  expect Speaker.sounded[first..first + 15].map(it => signed_hertz(it.tone)) == ember_pass
  expect Speaker.sounded[first + 15..first + 20].any(it => it.tone.hue != :ember)
  expect day_shown(tab) > 230 and text_of(tab, ".lane.silent strong") == ""

  tab.click("Back to the start")
  expect day_shown(tab) == 60
  tab.click("Listen from Ember")
  listen(1800ms)
  expect tune(:tide) == [-523, -698, -523, -698] and 60 <= day_shown(tab) <= 144
}

test "a solo that ends inside the passage doesn't come round again, even after an edit" {
  set_time_limit(2m)
  tab = open_passage(Preset.nocturne.piece(), 5, 197)
  tab.click("32×")
  tab.click("Hear Ember alone")
  listen(700ms)
  tab.click("New phrase for Moss")
  expect text_of(tab, ".lane.silent strong") == ""
  listen(825ms)
  tab.click("Pause")
  listen(cut_delay)
  expect tune(:ember)[..45] == ember_pass[..] + ember_pass + ember_pass and tune(:iris).size >= 28
}

test "a solo that's ended before To leaves the passage repeating" {
  tab = open_passage(Preset.nocturne.piece(), 60, 144)
  tab.click("32×")
  tab.click("Hear Ember alone")
  listen(200ms)
  tab.click("Hear Ember alone")
  listen(800ms)
  expect 60 <= day_shown(tab) <= 144
}

test "the music plays into the passage from before it, and just plays on from beyond To" {
  set_time_limit(2m)
  (keys, day, tune_heard) = each(
    ("jjjjjj", 0, ember_pass[..10] + ember_pass[5..7]),
    ("llllllll", 140, ember_pass[5..10] + ember_pass[5..10]),
    ("lllllllll", 150, ember_pass[10..15] + []),
  )
  tab = open_passage(Preset.nocturne.piece(), 60, 140)
  tab.click("32×")
  for key in keys.chars { tab.press("{key}") }
  expect day_shown(tab) == day
  tab.click("Play")
  listen(700ms)
  expect tune(:ember)[..tune_heard.size] == tune_heard and (day_shown(tab) > 140) == (day > 140)
}

test "a note's ripple lasts through the repeat" {
  tab = open_passage(Preset.nocturne.piece(), 90, 102)
  tab.click("Play")
  listen(1100ms)
  tab.click("Pause")
  expect day_shown(tab) == 90
  expect tab.count(css(".ripple.moss")) == 1 and tab.count(css(".ripple.amber")) == 2
}

test "Repeat plays a pass from its start with all the voices, round after round" {
  set_time_limit(5m)
  tab = open_tab("/")
  tab.set_frame_rate(2)
  tab.click("32×")
  tab.click("Repeat Ember's pass")
  expect saved_piece(tab).passage == Passage { from: 5, to: 197 } and day_shown(tab) == 5
  listen(start_delay + 20 * 500ms - cut_delay)
  tab.click("Pause")
  listen(cut_delay)
  notes = Speaker.sounded
  expect notes.size == 1720 and tune(:ember)[..15] == ember_pass
  expect [Hue.amber, Hue.moss, Hue.ember, Hue.iris].map(hue => tune(hue).size / 20)
    == [41, 16, 15, 14]
  for i in 86..notes.size {
    expect notes[i].tone == notes[i - 86].tone and notes[i].start - notes[i - 86].start == 500ms
  }
}

test "Repeat ends a solo, and goes to the start even if the playhead is inside" {
  tab = open_passage(Preset.nocturne.piece(), 5, 197)
  tab.click("Hear Ember alone")
  listen(500ms)
  tab.click("Repeat Ember's pass")
  expect day_shown(tab) == 5 and text_of(tab, ".lane.silent strong") == ""
  expect tab.is_visible("Pause") and tab.is_disabled("Undo")
}

test "a pass beyond the last day that's allowed isn't repeated, and the page says why" {
  tab = open_passage(Preset.nocturne.piece(), 999_990, 1_000_000)
  tab.click("Repeat Moss's pass")
  expect tab.has_text(css(".toast"), "must be between −1,000,000 and 1,000,000.")
  expect saved_piece(tab).passage?.from == 999_990 and tab.is_visible("Play")
}

test "a lane counts down only to a reversal that begins before the coming repeat" {
  tab = open_passage(Preset.nocturne.piece(), 5, 197)
  expect text_of(tab, ".lane.ember small") == "turns in 59 days"
  expect text_of(tab, ".lane.moss small") == "turns after the repeat"

  // No repeat is coming beyond To, or in a solo that will end there.
  if each(true, false) {
    for _ in 0..20 { tab.press("l") }
    expect text_of(tab, ".lane.moss small") == "turns in 49 days"
  } else {
    tab.click("Hear Moss alone")
    expect text_of(tab, ".lane.moss small").starts_with("turns in")
  }
}

// Returns the day of the score that's at this x of the passage's marks.
fn day_at(tab: BrowserTab, x: F64) -> F64 {
  now = number_in(tab, ".ruler g", "data-tick") / 86_400_000.0
  (now + (place_of(tab, ".passage g").0 + x - 150.0) / 1.3).round_to(1)
}

test "the score marks both ends and dims all that's outside, even while it hurries" {
  tab = open_passage(Preset.nocturne.piece(), 60, 344)
  play(tab, each("1×", "32×"))
  listen(500ms)
  (from, to) = (number_in(tab, ".passage .from", "x1"), number_in(tab, ".passage .to", "x1"))
  expect day_at(tab, to) == 344.0 and day_at(tab, from) == 60.0
  (left, right) = (number_in(tab, ".before", "x"), number_in(tab, ".beyond", "x"))
  expect (left + number_in(tab, ".before", "width")).is_near(from, 0.01) and right == to
  slide = place_of(tab, ".passage g").0
  expect slide + left <= 0.0 and slide + right + number_in(tab, ".beyond", "width") >= 1100.0

  // The ruler still counts in hundreds.
  expect day_at(tab, number_in(tab, ".ruler text:nth-of-type(3)", "x") - 5.0).floor_mod(100.0)
    == 0.0
  tab.click("Passage")
  tab.click("Clear")
  expect tab.count(css(".passage")) == 0
}

test "a change of passage in a later round goes on from where the sky is, or from the new From" {
  set_time_limit(2m)
  tab = open_passage(Preset.nocturne.piece(), 60, 144)
  tab.click("8×")
  tab.click("Passage")
  tab.click("Play")

  // The cut comes on day 96 of the second round, after two of Ember's backward notes.
  listen(1275ms)
  (day, rest) = match each(0..3) {
    0 => {
      tab.click("Clear")
      (96, ember_pass[7..15] + [])
    }
    1 => {
      set_passage(tab, "85", "115")
      (96, ember_pass[7..9] + ember_pass[6..9] + ember_pass[6..9])
    }
    else => {
      set_passage(tab, "5", "30")
      (5, ember_pass[..3] + ember_pass[..3])
    }
  }

  expect day_shown(tab) == day
  listen(1100ms)
  expect tune(:ember)[..7 + rest.size] == ember_pass[5..10] + ember_pass[5..7] + rest
}
