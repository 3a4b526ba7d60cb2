// These tests go by the moments at which the sounds start, and not by when they're asked for.
import test_tabs { BrowserTab, css }
import ../rules/crossing { Crossing, crossings }
import ../rules/piece { Piece }
import ../rules/player { Speed }
import ../rules/presets { Preset }
import ../rules/system { Voice }
import ../rules/units { ticks_per_day, to_days }
import ../sound/speaker { Speaker }
import ./helpers { ember_pass }
import ./playback { listen, open_playing, start_delay, time_of }
import ./recorder { Recorder, Stall, Wait, day_shown, sounded, tune }

with test_tabs, Speaker = Recorder { began: Clock.monotonic() }

test "speeding up doesn't scramble a retraced phrase" {
  set_time_limit(2m)
  tab = open_playing("8×")
  listen(time_of(each(80, 86, 95, 102, 110), "8×"))
  tab.click("32×")
  listen(600ms)
  expect tune(:ember)[..15] == ember_pass
}

test "nor does slowing down" {
  set_time_limit(2m)
  tab = open_playing("32×")
  listen(time_of(each(97, 108, 117, 127), "32×"))
  tab.click("8×")
  listen(1500ms)
  expect tune(:ember)[..15] == ember_pass
}

test "nor does a short pause" {
  set_time_limit(2m)
  tab = open_playing("32×")
  listen(time_of(each(98, 108, 117, 127), "32×"))
  tab.click("Pause")
  listen(80ms)
  tab.click("Play")
  listen(600ms)
  expect tune(:ember)[..15] == ember_pass
}

test "a jump is heard after the notes that were about to begin, and no others" {
  tab = open_playing("32×")

  // The cut comes on day 28.8, between Ember's third note and its fourth.
  listen(100ms)
  tab.click("2×")
  tab.click("Back to the start")
  tab.click("32×")
  listen(800ms)
  expect tune(:ember)[..3] == ember_pass[..3] and tune(:ember)[3..18] == ember_pass
}

test "a phrase keeps its rhythm to within a millisecond" {
  (speed, time, first, gaps) =
    each(("1×", 4s, 0, [592.1, 653.2, 759.2, 1013.8]), ("32×", 500ms, 5, [29.6, 23.5, 23.2, 28.3]))
  _ = open_playing(speed)
  listen(time)
  starts = sounded(:ember)[first..].map(it => 1000.0 * it.start.float_seconds())
  for i, gap in gaps { expect (starts[i + 1] - starts[i]).is_near(gap, 1.0) }
}

test "notes that fall in one frame each keep their own moment" {
  _ = open_playing("32×")

  // These are the days on which the line from Tide to Ember first points to 84°, 87° and so on.
  days = sounded(:ember).map(it => ((it.start - start_delay).float_seconds() * 384.0).round_to(1))
  expect days[..5] == [10.5, 17.6, 25.4, 34.5, 46.7]
}

test "Play, a new speed and Pause are each heard within 0.05 seconds" {
  tab = open_playing("32×", preset: :clockwork)
  expect Speaker.sounded[0].start < 55ms

  // Only the notes of the two fastest speeds are brief.
  listen(500ms)
  for speed in ["½×", "32×", "1×", "2×"] { tab.click(speed) }
  listen(500ms)
  expect Speaker.sounded.any(it => it.tone.sound.haste == 1 and it.start < 600ms)
  expect Speaker.sounded.all(it => it.tone.sound.haste == 1 or it.start <= 550ms)
  tab.click("Pause")
  listen(1s)
  expect Speaker.sounded.all(it => it.start <= 1050ms)
}

test "the sky keeps to the speaker's clock, and waits while that's held" {
  tab = open_playing("8×")
  listen(1s)
  expect 86 <= day_shown(tab) <= 91
  Speaker.held_at = Clock.monotonic()
  listen(2s)

  // That's 0.95 seconds of music.
  expect day_shown(tab) == 91
}

// Lists a voice's notes from the start, and up to `spare` days past the day that the page shows.
fn score_so_far(tab: BrowserTab, piece: Piece, voice: Voice, spare: Int) -> List<Crossing> {
  crossings(voice.track, piece.ring, 0, (day_shown(tab) + spare) * ticks_per_day)
}

type Press = play_or_pause | speed(Speed)
type Presses = List<(Wait, Press)> where it.size <= 6

test "each voice keeps to its score, through any presses and stalls" (
  first: Speed,
  presses: Presses,
  stalls: List<Stall>,
) with Speaker = Recorder { began: Clock.monotonic(), stalls } {
  set_time_limit(15m)
  piece = Preset.clockwork.piece()
  tab = open_playing(first.label, preset: :clockwork)
  for (ms, press) in presses {
    listen(1ms * ms)
    tab.click(if press is :speed(speed) { speed.label } else { css("button.play") })
  }

  if tab.is_visible("Pause") { tab.click("Pause") }
  for voice in piece.system.voices() {
    played = sounded(voice.planet.hue)
    written = score_so_far(tab, piece, voice, 1)
    expect score_so_far(tab, piece, voice, 0).size <= played.size <= written.size
    expect played.map(it => (it.tone.hertz, it.tone.sound.heading))
      == written[..played.size].map(it => (piece.scale.hertz(it.pitch), it.heading))
    for i in 1..played.size { expect played[i - 1].start < played[i].start }
  }
}

test "in steady play, any two notes are as far apart as they are on the score" {
  set_time_limit(2m)
  speed = each(Speed.all)
  piece = Preset.clockwork.piece()
  tab = open_playing(speed.label, preset: :clockwork)
  listen(1s)
  tab.click("Pause")

  // Each note gives the moment at which day 0 must have sounded.
  var origins = List<F64>()
  for voice in piece.system.voices() {
    written = score_so_far(tab, piece, voice, 1)
    for i, note in sounded(voice.planet.hue) {
      origins.push(
        note.start.float_seconds() - to_days(written[i].time) / F64(speed.days_per_second)
      )
    }
  }

  expect origins.size >= 5 and origins.all(origin => origin.is_near(origins[0], 0.0005))
  expect Speaker.sounded.all(it => 0s < it.start - it.asked <= 2s)
}
