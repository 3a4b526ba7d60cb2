// Each instrument is built from a few sine waves that die away at their own rates.
import math { tau }
import random
import ../rules/system { Instrument }
import ../rules/track { Heading }

pub const sample_rate = 32_000
pub const echo_seconds = 3
pub const echo_size = echo_seconds * sample_rate

// A wave is made once, for the note in the middle of the ring, and played faster or slower for the
// others.
pub const middle_hertz = 587.33

pub const wave_seconds = 2

// A sound is over `haste` times sooner where long ones would run together.
pub data Sound { instrument: Instrument, heading: Heading, haste: Int = 1 }

// `fade` is the seconds that it takes to fall to about a third.
data Partial { ratio: F64, level: F64, fade: F64 }

fn partials(instrument: Instrument) -> List<Partial> {
  rows: List<(F64, F64, F64)> = match instrument {
    :music_box => [(2.0, 0.3, 0.4), (4.0, 0.04, 0.15), (10.8, 0.03, 0.03)]
    :bell => [(1.0, 0.55, 0.75), (2.003, 0.2, 0.5), (3.01, 0.1, 0.25), (4.2, 0.07, 0.1)]
    :harp => [(0.5, 0.4, 0.45), (1.0, 0.18, 0.25), (1.5, 0.09, 0.14), (2.0, 0.04, 0.08)]
    :flute => [(1.0, 0.25, 0.5), (1.006, 0.14, 0.5), (2.0, 0.05, 0.4), (3.0, 0.04, 0.35)]
    :marimba => [(0.5, 0.6, 0.22), (2.0, 0.2, 0.05), (4.9, 0.06, 0.015)]
    :bass => [(0.25, 0.5, 0.7), (0.5, 0.27, 0.5), (0.75, 0.13, 0.3), (1.0, 0.06, 0.2)]
  }

  rows.map(((ratio, level, fade)) => Partial { ratio, level, fade })
}

// A note is struck on the way forward, and swells on the way back, so the ear can tell a reversal.
fn Sound.attack_seconds(self) -> F64 {
  if @heading == :backward { 0.16 } else if @instrument == :flute { 0.03 } else { 0.004 }
}

// A backward note also trembles, like a tape that's being rewound.
fn Sound.loudness_at(self, seconds: F64) -> F64 {
  swell = min(seconds / @attack_seconds(), 1.0)
  if @heading == :forward { swell } else { swell * (1.0 + 0.35 * (tau * 6.0 * seconds).cos()) }
}

pub fn Sound.wave(self) -> List<F32> {
  size = wave_seconds * sample_rate / @haste
  var mix = List.filled(size, 0.0)
  for partial in partials(@instrument) {
    add_sine(edit mix, Partial { ..partial, fade: partial.fade / F64(@haste) })
  }

  // Even the shortest sound fades out slowly enough not to click.
  fading = max(size / 4, 500)
  List.filled_by(size, i => {
    tail = min(F64(size - i) / F64(fading), 1.0)
    F32(mix[i] * tail * @loudness_at(F64(i * @haste) / F64(sample_rate)))
  })
}

// This turns a shrinking arrow a little for each sample, which is much quicker than taking sines.
fn add_sine(edit mix: List<F64>, partial: Partial) {
  turn = tau * middle_hertz * partial.ratio / F64(sample_rate)
  shrink = (-1.0 / (partial.fade * F64(sample_rate))).exp()
  (along, across) = (shrink * turn.cos(), shrink * turn.sin())
  var x = partial.level, y = 0.0
  for edit sample in mix {
    sample += y
    (x, y) = (x * along - y * across, x * across + y * along)
  }
}

// This is the echo of a large room: soft noise that dies away over three seconds.
pub fn room_echo(seed: Int) -> List<F32> {
  var chance = random.new(seed), noise = 0.0
  List.filled_by(echo_size, i => {
    noise = 0.7 * noise + 0.6 * (chance.float() - 0.5)
    F32(noise * (-2.0 * F64(i) / F64(sample_rate)).exp())
  })
}
