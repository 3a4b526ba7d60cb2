// The page says when the sky is waiting for the browser to allow sound, and at no other time.
import test_tabs { BrowserTab, role }
import ../sound/speaker { Speaker }
import ./recorder { Recorder, day_shown, listen, play_at, tune }

with test_tabs, Speaker = Recorder { began: Clock.monotonic() }

// A screen reader announces what comes into a status.
fn says_it_waits(tab: BrowserTab) -> Bool {
  tab.texts(role(:status)).has("Waiting for the browser to allow sound")
}

fn hold() { Speaker.held_at = Clock.monotonic() }

// The clock goes on from where it stood.
fn release() {
  Speaker.stalled -= Clock.monotonic() - (Speaker.held_at else panic("it isn't held"))
  Speaker.held_at = none
}

test "the page says why the sky has stopped, until the sound returns" {
  set_time_limit(2m)
  tab = play_at("1×")
  listen(1900ms)
  hold()
  listen(2s)
  expect says_it_waits(tab) and day_shown(tab) == 22 and tune(:ember) == [440, 587]
  release()
  listen(400ms)
  expect not says_it_waits(tab) and tune(:ember) == [440, 587, 698]
}
