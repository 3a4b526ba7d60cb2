// These tests go by the moments at which the sounds start, and not by when they're asked for.
import test_tabs { BrowserTab, open_tab, wait }
import ../rules/system { Hue }
import ../sound/speaker { Speaker, Tone }
import ./helpers { ember_pass, signed_hertz }

data Sounded { tone: Tone, start: Duration }

// Like a browser's, this speaker has a clock of its own, which moves in steps.
shared type Recorder { began: MonotonicTime, sounded: List<Sounded> = [] }

fn Recorder.clock(self) -> Duration { (Clock.monotonic() - @began).round_down(12ms) }

Recorder is Speaker {
  fn wake(self) {}

  fn play(edit self, tone: Tone) {
    delay = Duration.from_float_seconds(tone.delay) else panic("not a delay")
    @sounded.push(Sounded { tone, start: @clock() + delay })
  }
}

with test_tabs, Speaker = Recorder { began: Clock.monotonic() }

fn sounded(hue: Hue) -> List<Sounded> {
  Speaker.sounded.filter(it => it.tone.hue == hue).sorted_by(it => it.start)
}

fn tune(hue: Hue) -> List<Int> { sounded(hue).map(it => signed_hertz(it.tone)) }

fn play_at(speed: Str) -> BrowserTab {
  tab = open_tab("/")
  tab.set_frame_rate(4)
  tab.click(speed)
  tab.click("Play")
  tab
}

test "speeding up doesn't scramble a retraced phrase" {
  tab = play_at("8×")
  wait(1s * each(80, 86, 95, 102, 110) / 96)
  tab.click("32×")
  wait(600ms)
  expect tune(:ember)[..15] == ember_pass
}

test "nor does slowing down" {
  tab = play_at("32×")
  wait(1s * each(30, 41, 50, 60) / 384)
  tab.click("8×")
  wait(1500ms)
  expect tune(:ember)[..15] == ember_pass
}

test "nor does a short pause" {
  tab = play_at("32×")
  wait(1s * each(31, 41, 50, 60) / 384)
  tab.click("Pause")
  wait(80ms)
  tab.click("Play")
  wait(600ms)
  expect tune(:ember)[..15] == ember_pass
}

test "a phrase keeps its rhythm to within a millisecond" {
  (speed, time, first, gaps) =
    each(("1×", 4s, 0, [592.1, 653.2, 759.2, 1013.8]), ("32×", 500ms, 5, [29.6, 23.5, 23.2, 28.3]))
  _ = play_at(speed)
  wait(time)
  starts = sounded(:ember)[first..].map(it => 1000.0 * it.start.float_seconds())
  for i, gap in gaps { expect (starts[i + 1] - starts[i]).is_near(gap, 1.0) }
}
