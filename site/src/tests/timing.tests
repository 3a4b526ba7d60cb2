// These tests go by the moments at which the sounds start, and not by when they're asked for.
import test_tabs { BrowserTab, css, open_tab, wait }
import ../rules/crossing { Crossing, crossings }
import ../rules/piece { Piece }
import ../rules/player { Speed }
import ../rules/presets { Preset }
import ../rules/system { Hue, Voice }
import ../rules/units { ticks_per_day, to_days }
import ../sound/speaker { Speaker, Tone }
import ./helpers { ember_pass, signed_hertz, text_of }

data Sounded { tone: Tone, start: Duration }

type Wait = Int where 0 <= it <= 400

// The page freezes for this long, just as it starts the note of this number.
data Stall { note: u8, ms: Wait }

// Like a browser's, this speaker has a clock of its own, which moves in steps.
shared type Recorder {
  began: MonotonicTime,
  stalls: List<Stall> = [],
  stalled: Duration = 0s,
  sounded: List<Sounded> = [],
}

fn Recorder.clock(self) -> Duration { (Clock.monotonic() - @began + @stalled).round_down(12ms) }

Recorder is Speaker {
  fn wake(self) {}

  fn play(edit self, tone: Tone) {
    @stalled += 1ms * @stalls.filter(it => it.note == @sounded.size).sum(it => it.ms)
    delay = Duration.from_float_seconds(tone.delay) else panic("not a delay")
    @sounded.push(Sounded { tone, start: @clock() + delay })
  }
}

with test_tabs, Speaker = Recorder { began: Clock.monotonic() }

fn sounded(hue: Hue) -> List<Sounded> {
  Speaker.sounded.filter(it => it.tone.hue == hue).sorted_by(it => it.start)
}

fn tune(hue: Hue) -> List<Int> { sounded(hue).map(it => signed_hertz(it.tone)) }

fn play_at(speed: Str, preset: Preset = :nocturne) -> BrowserTab {
  tab = open_tab("/#{preset.piece().code()}")
  tab.set_frame_rate(4)
  tab.click(speed)
  tab.click("Play")
  tab
}

test "speeding up doesn't scramble a retraced phrase" {
  tab = play_at("8×")
  wait(1s * each(80, 86, 95, 102, 110) / 96)
  tab.click("32×")
  wait(600ms)
  expect tune(:ember)[..15] == ember_pass
}

test "nor does slowing down" {
  tab = play_at("32×")
  wait(1s * each(30, 41, 50, 60) / 384)
  tab.click("8×")
  wait(1500ms)
  expect tune(:ember)[..15] == ember_pass
}

test "nor does a short pause" {
  tab = play_at("32×")
  wait(1s * each(31, 41, 50, 60) / 384)
  tab.click("Pause")
  wait(80ms)
  tab.click("Play")
  wait(600ms)
  expect tune(:ember)[..15] == ember_pass
}

test "a phrase keeps its rhythm to within a millisecond" {
  (speed, time, first, gaps) =
    each(("1×", 4s, 0, [592.1, 653.2, 759.2, 1013.8]), ("32×", 500ms, 5, [29.6, 23.5, 23.2, 28.3]))
  _ = play_at(speed)
  wait(time)
  starts = sounded(:ember)[first..].map(it => 1000.0 * it.start.float_seconds())
  for i, gap in gaps { expect (starts[i + 1] - starts[i]).is_near(gap, 1.0) }
}

// Lists a voice's notes from the start, and up to `spare` days past the day that the page shows.
fn score_so_far(tab: BrowserTab, piece: Piece, voice: Voice, spare: Int) -> List<Crossing> {
  day = text_of(tab, ".day")[4..].replace(",", "").to_int() else panic("no day is shown")
  crossings(voice.track, piece.ring, 0, (day + spare) * ticks_per_day)
}

type Press = play_or_pause | speed(Speed)
type Presses = List<(Wait, Press)> where it.size <= 6

test "each voice keeps to its score, through any presses and stalls" (
  first: Speed,
  presses: Presses,
  stalls: List<Stall>,
) with Speaker = Recorder { began: Clock.monotonic(), stalls } {
  set_time_limit(5m)
  piece = Preset.clockwork.piece()
  tab = play_at(first.label, preset: :clockwork)
  for (ms, press) in presses {
    wait(1ms * ms)
    tab.click(if press is :speed(speed) { speed.label } else { css("button.play") })
  }

  if tab.is_visible("Pause") { tab.click("Pause") }
  for voice in piece.system.voices() {
    played = sounded(voice.planet.hue)
    written = score_so_far(tab, piece, voice, 1)
    expect score_so_far(tab, piece, voice, 0).size <= played.size <= written.size
    expect played.map(it => (it.tone.hertz, it.tone.sound.heading))
      == written[..played.size].map(it => (piece.scale.hertz(it.pitch), it.heading))
    for i in 1..played.size { expect played[i - 1].start < played[i].start }
  }
}

test "in steady play, any two notes are as far apart as they are on the score" {
  speed = each(Speed.all)
  piece = Preset.clockwork.piece()
  tab = play_at(speed.label, preset: :clockwork)
  wait(1s)
  tab.click("Pause")

  // Each note gives the moment at which day 0 must have sounded.
  var origins = List<F64>()
  for voice in piece.system.voices() {
    written = score_so_far(tab, piece, voice, 1)
    for i, note in sounded(voice.planet.hue) {
      origins.push(
        note.start.float_seconds() - to_days(written[i].time) / F64(speed.days_per_second)
      )
    }
  }

  expect origins.size >= 5 and origins.all(origin => origin.is_near(origins[0], 0.0005))
}
