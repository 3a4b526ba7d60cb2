// The music comes before the picture. Drawing takes no time here, so the page is held to the three
// things that keep a rhythm: notes are booked ahead, less is drawn, and notes are shortened.
// slow/rhythm.py measures the rhythm itself.
import test_tabs { BrowserTab, css, open_tab }
import ../rules/crossing { crossings }
import ../rules/player { Speed }
import ../rules/presets { Preset }
import ../rules/samples { busiest_radii, full_sky }
import ../rules/units { ticks_per_day }
import ../sound/speaker { Speaker }
import ../views/words { days_of }
import ./opening { link_to }
import ./playback { cut_delay, listen, open_playing, play, start_delay }
import ./recorder { Recorder, day_shown }

with test_tabs, Speaker = Recorder { began: Clock.monotonic() }

test "the rhythm outlasts a slow frame, at any speed" {
  set_time_limit(3m)
  speed = each(Speed.all)
  tab = open_playing(speed.label)
  listen(200ms)
  stall = if speed is :fast | :fastest { 600ms } else { 1900ms }
  Speaker.stalled = stall
  listen(100ms)
  tab.click("Pause")

  played = 200ms + stall + 100ms - start_delay + cut_delay
  expect day_shown(tab) == played.ms() * speed.days_per_second / 1000
}

fn shape_count(tab: BrowserTab) -> Int { tab.count(css(".lanes svg *, .ripple")) }

test "at 8× and 32× there's little to draw, but every reversal, and Pause brings the rest back" {
  set_time_limit(5m)
  (piece, speed) = match each(0..3) {
    0 => (full_sky(busiest_radii, "0257"), "32×")
    1 => (full_sky([30, 300, 350, 410, 475, 550], "0257"), "8×")
    else => (Preset.clockwork.piece(), "32×")
  }

  tab = open_tab(link_to(piece))
  tab.set_frame_rate(4)
  in_full = shape_count(tab)
  play(tab, speed)
  for _ in 0..3 {
    listen(150ms)
    expect shape_count(tab) < 700

    // The score reaches 115 days behind the playhead, and 731 ahead.
    day = day_shown(tab)
    for voice in piece.system.voices() {
      for stretch in voice.track.stretches(
        (day - 115) * ticks_per_day,
        (day + 732) * ticks_per_day,
      ) {
        line = css(".lane.{voice.planet.hue.name} [data-days='{days_of(stretch)}'] polyline")
        points = tab.attribute(line, "points") else panic("a reversal isn't marked")
        retraced = crossings(voice.track, piece.ring, stretch.start, stretch.end)
        expect points.bytes.count(byte => byte == ',') == retraced.size
      }
    }
  }

  tab.click("Pause")
  tab.click("Back to the start")
  expect shape_count(tab) == in_full
}

// sound/pacing.tests has the skies that are crowded enough to shorten them further.
test "notes are brief at the two fastest speeds, and no others" {
  (speed, haste) = each(("½×", 1), ("1×", 1), ("2×", 1), ("8×", 8), ("32×", 8))
  _ = open_playing(speed, preset: :clockwork)
  listen(300ms)
  expect not Speaker.sounded.is_empty()
  expect Speaker.sounded.all(it => it.tone.sound.haste == haste)
}
