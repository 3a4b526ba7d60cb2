// Every round sounds just the passage's notes, each once, in the score's order and rhythm.
import json
import test_tabs { BrowserTab, css, open_blank_tab }
import ../rules/passage { Passage }
import ../rules/piece { Piece }
import ../rules/presets { Preset }
import ../rules/system { Hue }
import ../sound/speaker { Speaker }
import ./helpers { ember_pass, signed_hertz, text_of }
import ./recorder { Recorder, day_shown, listen, tune }

with test_tabs, Speaker = Recorder { began: Clock.monotonic() }

fn open_nocturne(from: Int, to: Int, speed: Str) -> BrowserTab {
  piece = Piece { ..Preset.nocturne.piece(), passage: Passage { from, to } }
  tab = open_blank_tab()
  tab.store(:local, "piece", json.encode(piece))
  tab.visit("/")
  tab.set_frame_rate(4)
  tab.click(speed)
  tab
}

// These are the notes of days 90 to 102, with their seconds at 1×.
const short_round: List<(Hue, Int, F64)> = [
  (:amber, 523, 0.014), (:ember, -784, 0.146), (:amber, 440, 0.690), (:moss, 440, 0.802),
  (:ember, -698, 0.897),
]

test "each round has the passage's notes at their moments, with no gap, at any speed" {
  set_time_limit(2m)
  (speed, per_second, rounds) =
    each(("½×", 0.5, 2), ("1×", 1.0, 3), ("8×", 8.0, 8), ("32×", 32.0, 64))
  tab = open_nocturne(90, 102, speed)
  expect day_shown(tab) == 90
  tab.click("Play")

  // The music starts 0.05 seconds after Play, and ends 0.025 seconds after Pause.
  listen(25ms + 1ms * (1000.0 * F64(rounds) / per_second).to_int_clamped())
  tab.click("Pause")
  expect Speaker.sounded.size == 5 * rounds and 90 <= day_shown(tab) <= 102
  for i, note in Speaker.sounded {
    (hue, hertz, seconds) = short_round[i % 5]
    expect note.tone.hue == hue and signed_hertz(note.tone) == hertz
    expect (((note.start - 50ms).float_seconds() * per_second) - F64(i / 5)).is_near(seconds, 0.001)
  }
}

test "a mute is heard at once and in all later rounds, and the other notes go on" {
  set_time_limit(2m)
  tab = open_nocturne(90, 102, "32×")
  tab.click("Planets")
  tab.click("Play")
  listen(each(500ms, 510ms, 520ms))
  muted_at = Speaker.now()
  tab.click("Mute Ember")
  listen(500ms)
  expect Speaker.sounded.all(it => it.tone.hue != :ember or it.start <= muted_at + 50ms)
  others = Speaker.sounded.filter(it => it.tone.hue != :ember)
  expect others.size >= 3 * 32
  for i, note in others {
    (hue, hertz, seconds) = short_round[[0, 2, 3][i % 3]]
    expect note.tone.hue == hue and signed_hertz(note.tone) == hertz
    expect ((note.start - 50ms).float_seconds() * 32.0 - F64(i / 3)).is_near(seconds, 0.001)
  }
}

test "Hear alone plays its whole pass beyond To, and the music then plays on" {
  set_time_limit(2m)
  tab = open_nocturne(60, 144, "8×")
  tab.click("Play")
  listen(1800ms)
  expect tune(:ember) == ember_pass[5..10] + ember_pass[5..10]

  tab.click("Hear Ember alone")
  first = Speaker.sounded.count(it => it.start <= Speaker.now() + 25ms)
  listen(2500ms)
  expect Speaker.sounded[first..first + 15].map(it => signed_hertz(it.tone)) == ember_pass
  expect Speaker.sounded[first + 15..first + 20].any(it => it.tone.hue != :ember)
  expect day_shown(tab) > 230 and text_of(tab, ".lane.silent strong") == ""

  tab.click("Back to the start")
  expect day_shown(tab) == 60
  tab.click("Listen from Ember")
  listen(1800ms)
  expect tune(:tide) == [-523, -698, -523, -698] and 60 <= day_shown(tab) <= 144
}

test "a solo that ends inside the passage doesn't come round again, even after an edit" {
  set_time_limit(2m)
  tab = open_nocturne(5, 197, "32×")
  tab.click("Hear Ember alone")
  listen(700ms)
  tab.click("New phrase for Moss")
  expect text_of(tab, ".lane.silent strong") == ""
  listen(825ms)
  tab.click("Pause")
  listen(25ms)
  expect tune(:ember)[..45] == ember_pass[..] + ember_pass + ember_pass and tune(:iris).size >= 28
}

test "a solo that's ended before To leaves the passage repeating" {
  tab = open_nocturne(60, 144, "32×")
  tab.click("Hear Ember alone")
  listen(200ms)
  tab.click("Hear Ember alone")
  listen(800ms)
  expect 60 <= day_shown(tab) <= 144
}

test "the music plays into the passage from before it, and just plays on from beyond To" {
  set_time_limit(2m)
  (keys, day, tune_heard) = each(
    ("jjjjjj", 0, ember_pass[..10] + ember_pass[5..7]),
    ("llllllll", 140, ember_pass[5..10] + ember_pass[5..10]),
    ("lllllllll", 150, ember_pass[10..15] + []),
  )
  tab = open_nocturne(60, 140, "32×")
  for key in keys.chars { tab.press("{key}") }
  expect day_shown(tab) == day
  tab.click("Play")
  listen(700ms)
  expect tune(:ember)[..tune_heard.size] == tune_heard and (day_shown(tab) > 140) == (day > 140)
}

test "a note's ripple lasts through the repeat" {
  tab = open_nocturne(90, 102, "1×")
  tab.click("Play")
  listen(1100ms)
  tab.click("Pause")
  expect day_shown(tab) == 90
  expect tab.count(css(".ripple.moss")) == 1 and tab.count(css(".ripple.amber")) == 2
}
