// These play the page, for the page tests. Their figures are written out and not imported, so that
// a slip in the page's own is noticed.
import test_tabs { BrowserTab, open_tab, wait }
import ../rules/presets { Preset }
import ./opening { link_to }

with test_tabs

// The music starts this long after Play, and goes on for this long after Pause or any other cut.
pub const start_delay = 50ms
pub const cut_delay = 25ms

table days_per_second(speed: Str) -> Int {
  "½×"  => 6
  "1×"  => 12
  "2×"  => 24
  "8×"  => 96
  "32×" => 384
  else  => panic("there's no such speed")
}

pub fn time_of(days: Int, speed: Str) -> Duration { 1s * days / days_per_second(speed) }

// A fake isn't sure to see the clock move during a `wait`, so this takes a step at a time.
pub fn listen(time: Duration) {
  var left = time
  while left > 0s {
    wait(min(left, 50ms))
    left -= 50ms
  }
}

pub fn play(tab: BrowserTab, speed: Str) {
  tab.click(speed)
  tab.click("Play")
}

// Plays just this much music, and returns once the last of its notes has begun.
pub fn play_for(tab: BrowserTab, speed: Str, time: Duration) {
  play(tab, speed)
  listen(start_delay + time - cut_delay)
  tab.click("Pause")
  listen(cut_delay)
}

pub fn open_playing(speed: Str, preset: Preset = :nocturne) -> BrowserTab {
  tab = open_tab(link_to(preset.piece()))
  tab.set_frame_rate(4)
  play(tab, speed)
  tab
}
