// The page says when the sky is waiting for the browser to allow sound, and at no other time.
import random
import test_tabs { BrowserTab, css, role }
import ../sound/speaker { Speaker }
import ./playback { listen, open_playing }
import ./recorder { Recorder, day_shown, tune }

with test_tabs, Speaker = Recorder { began: Clock.monotonic() }

// A screen reader announces what comes into a status.
fn says_it_waits(tab: BrowserTab) -> Bool {
  tab.texts(role(:status)).has("Waiting for the browser to allow sound")
}

fn hold() { Speaker.held_at = Clock.monotonic() }

// The clock goes on from where it stood.
fn release() {
  Speaker.stalled -= Clock.monotonic() - (Speaker.held_at else panic("it isn't held"))
  Speaker.held_at = none
}

test "the page says why the sky has stopped, until the sound returns" {
  set_time_limit(2m)
  tab = open_playing("1×")
  listen(1900ms)
  hold()
  listen(2s)
  expect says_it_waits(tab) and day_shown(tab) == 22 and tune(:ember) == [440, 587]
  release()
  listen(400ms)
  expect not says_it_waits(tab) and tune(:ember) == [440, 587, 698]
}

type Event = hold_or_release | play_or_pause | edit_piece | stall | nothing

test "the message shows just while the playing sky has waited a second" {
  set_time_limit(3m)
  var chance = random.new(each(0..4))
  tab = open_playing("½×", preset: :duet)
  var is_playing = true, waited = 0s, times_shown = 0
  for _ in 0..24 {
    match Event.all[chance.below(Event.all.size)] {
      :hold_or_release => if Speaker.held_at is none { hold() } else { release() }
      :play_or_pause => {
        tab.click(css("button.play"))
        is_playing = not is_playing
      }
      :edit_piece => tab.press("h")
      :stall => if Speaker.held_at is none { Speaker.stalled += 3s }
      :nothing => {}
    }

    // No sum of these is within a tenth of a second after the first whole one.
    time = [300ms, 900ms, 1200ms][chance.below(3)]
    listen(time)
    waited = if is_playing and Speaker.held_at is not none { waited + time } else { 0s }
    expect says_it_waits(tab) == (waited > 1s)
    times_shown += Int(waited > 1s)
  }

  expect times_shown > 0
}

test "the message is in sight on any screen" {
  set_time_limit(2m)
  tab = open_playing("1×", preset: :duet)
  hold()
  listen(1200ms)
  for width in [1280, 700, 360] {
    tab.resize(width, 740)
    box = tab.bounding_box(css(".waiting span"))
    expect box.x >= 0.0 and box.x + box.width <= F64(width) and 0.0 <= box.y <= 740.0 - box.height
  }
}
