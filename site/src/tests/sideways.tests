// A swipe on the sky draws and never scrolls, so the sky mustn't fill a touch screen.
import random
import test_tabs { BrowserTab, css, open_tab }
import ../sound/speaker { Speaker }
import ./helpers { Listener, note_count, sky }
import ./opening { open_on_touch_screen }

with test_tabs, Speaker = Listener {}

// Swipes 200 pixels from a point of the window, and says how far the page scrolled.
fn swipe_up(tab: BrowserTab, x: Int, y: Int) -> F64 {
  top = tab.bounding_box(css("html")).y
  tab.finger_down(css("html"), F64(x), F64(y) - top)
  tab.finger_move(css("html"), F64(x), F64(y) - top - 200.0)
  tab.finger_up()
  top - tab.bounding_box(css("html")).y
}

test "on a phone that's held sideways, the sky fits, and a swipe beside it only scrolls" {
  set_time_limit(2m)
  (width, height) = each((667, 375), (844, 390))
  tab = open_on_touch_screen(width, height)
  box = tab.bounding_box(sky())
  expect box.width >= 300.0 and box.height <= F64(height) and box.y < 300.0
  expect swipe_up(tab, width - 60, 300) > 150.0 and note_count(tab) == 66

  // The names are about as large as on an upright phone.
  expect tab.bounding_box(css(".world text", text: "Ember")).height >= 10.0

  // A stroke that starts on the ring still draws.
  tab.finger_down(sky(), 0.0, 390.0)
  tab.finger_move(sky(), 120.0, 371.0)
  tab.finger_up()
  expect note_count(tab) > 66
}

test "on an upright phone and in a desktop's window, the sky is as wide as its column" {
  set_time_limit(2m)
  expect open_on_touch_screen(375, 667).bounding_box(sky()).width == 351.0
  tab = open_tab("/", browser: "desktop")
  for (width, height, across) in [(667, 375, 643.0), (800, 600, 696.0), (1280, 800, 668.0)] {
    tab.resize(width, height)
    expect tab.bounding_box(sky()).width == across
  }
}

test "on any touch screen that's wide and low, all of the sky can be seen, and swiped past" {
  set_time_limit(3m)
  var chance = random.new(1)
  tab = open_on_touch_screen(667, 375)

  // These have each of the layouts: controls at the foot, one column, and two.
  widths =
    [480, 568, 599, 600, 899, 900, 932].list() + List.filled_by(8, _ => 480 + chance.below(700))
  for width in widths {
    height = 260 + chance.below(min(width * 2 / 3, 500) - 260)
    tab.resize(width, height)
    (box, controls) = (tab.bounding_box(sky()), tab.bounding_box(css(".controls")))
    clear = if width < 600 { controls.y } else { F64(height) }
    expect 0.75 * clear <= box.height <= clear and F64(width) - (box.x + box.width) >= 80.0
  }
}
