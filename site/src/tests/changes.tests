// What's heard is what the score shows as the playhead passes it, also straight after a change.
import test_tabs { BrowserTab, open_tab }
import ../rules/chart { point_at }
import ../rules/player { Speed }
import ../sound/speaker { Speaker }
import ./helpers { ember_pass, sky }
import ./recorder { Recorder, day_shown, listen, tune }

with test_tabs, Speaker = Recorder { began: Clock.monotonic() }

// The music starts 0.05 seconds after Play.
fn play_until(tab: BrowserTab, speed: Speed, day: Int) {
  tab.set_frame_rate(4)
  tab.click(speed.label)
  tab.click("Play")
  listen(50ms + 1s * day / speed.days_per_second)
}

test "the reversal that's marked after home moves is heard, and the old one isn't" {
  set_time_limit(2m)
  tab = open_tab("/")
  play_until(tab, :fastest, each(30, 42, 51, 55))
  tab.click("Listen from Ember")
  listen(500ms)
  expect tune(:tide)[..4] == [-523, -698, 698, 523]
  expect tune(:ember).all(hertz => hertz > 0)
}

test "a mute is heard before the next backward note, and so is its end" {
  set_time_limit(2m)
  was_muted = each(false, true)
  tab = open_tab("/")
  tab.click("Planets")
  if was_muted { tab.click("Mute Ember") }
  play_until(tab, :fast, each(65, 68))
  tab.click("Mute Ember")
  listen(800ms)
  expect tune(:ember) == (if was_muted { ember_pass[5..10] } else { ember_pass[..5] })
}

test "Pause stops the sky short of a reversal, which is then heard whole" {
  tab = open_tab("/")
  play_until(tab, :fastest, 40)
  tab.click("Pause")
  listen(1s)
  expect day_shown(tab) < 80 and tune(:ember) == ember_pass[..5]
  tab.click("Play")
  listen(500ms)
  expect tune(:ember)[..15] == ember_pass
}

test "a long stroke neither loses nor doubles the notes that it leaves alone" {
  set_time_limit(3m)
  tab = open_tab("/")
  play_until(tab, :fast, 0)
  tab.point_at(sky(), 160.0, 277.0)
  tab.pointer_down()
  for move in 0..70 {
    to = point_at(301.5 + 9.5 * F64(move % 7), 302.0 + 9.0 * F64(move % 4))
    tab.point_at(sky(), to.x, to.y)
    listen(30ms)
  }

  tab.pointer_up()
  tab.click("Pause")
  listen(100ms)
  expect day_shown(tab) >= 196 and tune(:ember)[..15] == ember_pass
}
