// The recorder is a speaker for the tests that go by the moments at which the sounds start.
import test_tabs { BrowserTab }
import ../rules/system { Hue }
import ../sound/speaker { Speaker, Tone }
import ../sound/waves { Sound }
import ./helpers { signed_hertz, text_of }

pub data Sounded { tone: Tone, asked: Duration, start: Duration }

pub type Wait = Int where 0 <= it <= 400

// The longest of these outlast the notes that are booked.
pub type Freeze = Int where 0 <= it <= 2500

// The page freezes for this long, just as it starts the note of this number.
pub data Stall { note: u8, ms: Freeze }

// Like a browser's, this speaker has a clock of its own, which moves in steps.
pub shared type Recorder {
  pub began: MonotonicTime,
  pub held_at: MonotonicTime? = none,
  pub stalls: List<Stall> = [],
  pub stalled: Duration = 0s,
  pub sounded: List<Sounded> = [],
}

pub fn Recorder.now(self) -> Duration { (@held_at else Clock.monotonic()) - @began + @stalled }

pub Recorder is Speaker {
  fn wake(self) {}
  fn clock(self) -> Int? { @now().micros() }
  fn prepare(self, _sound: Sound) {}

  fn play(edit self, tone: Tone, start: Int?) {
    @stalled += 1ms * @stalls.filter(it => it.note == @sounded.size).sum(it => it.ms)
    @sounded.push(Sounded { tone, asked: @now(), start: max(1us * (start else 0), @now()) })
  }

  fn take_back(edit self, after: Int) -> Int {
    moment = max(after, @now().micros())
    @sounded.retain(it => it.start.micros() <= moment)
    moment
  }
}

with test_tabs, Speaker = Recorder { began: Clock.monotonic() }

pub fn sounded(hue: Hue) -> List<Sounded> {
  Speaker.sounded.filter(it => it.tone.hue == hue).sorted_by(it => it.start)
}

// Lists a voice's notes that have begun.
pub fn tune(hue: Hue) -> List<Int> {
  now = Speaker.now()
  sounded(hue).filter(it => it.start <= now).map(it => signed_hertz(it.tone))
}

pub fn day_shown(tab: BrowserTab) -> Int {
  text_of(tab, ".day")[4..].replace(",", "").to_int() else panic("no day is shown")
}
