import test_tabs { css, open_tab, wait }
import ./helpers { is_at, number_in, place_of, text_of }

with test_tabs

test "the chart is centered on home, and each beam passes through its planet" {
  tab = open_tab("/")

  // Ember is 1.6 AU out at 40.5°, and home is 1 AU out at 350°. An AU is 276 / 3.3 on the chart.
  expect is_at(place_of(tab, ".world.tide"), 0.0, 0.0)
  expect is_at(place_of(tab, ".sun"), -82.4, -14.5)
  expect is_at(place_of(tab, ".world.ember"), 19.4, -101.4)
  expect is_at(
    (number_in(tab, ".needle.ember", "x1"), number_in(tab, ".needle.ember", "y1")),
    54.8,
    -286.8,
  )
}

test "the sky moves at the chosen speed, and only while it's playing" {
  tab = open_tab("/")
  wait(1s)
  expect text_of(tab, ".day") == "Day 0"
  tab.click("Play")
  wait(1050ms)
  expect text_of(tab, ".day") == "Day 12"

  // Pausing steps past the 1.8 days that were already booked.
  tab.click("Pause")
  wait(1s)
  expect text_of(tab, ".day") == "Day 14"
  tab.click("Back to the start")
  tab.click("2×")
  tab.click("Play")
  wait(1030ms)
  expect text_of(tab, ".day") == "Day 24"
}
