import test_tabs { css, open_tab, wait }
import ./tests/helpers { is_at, number_in, place_of }

with test_tabs

test "the chart is centered on home, and each beam passes through its planet" {
  tab = open_tab("/")

  // Ember is 1.6 AU out at 40.5°, and home is 1 AU out at 350°. An AU is 276 / 3.3 on the chart.
  expect is_at(place_of(tab, ".world.tide"), 0.0, 0.0)
  expect is_at(place_of(tab, ".sun"), -82.4, -14.5)
  expect is_at(place_of(tab, ".world.ember"), 19.4, -101.4)
  expect is_at(
    (number_in(tab, ".needle.ember", "x1"), number_in(tab, ".needle.ember", "y1")),
    54.8,
    -286.8,
  )
}

test "the real speaker takes every tone" {
  tab = open_tab("/")
  tab.click("8×")
  tab.click("Play")
  wait(1s)
  expect tab.is_visible("Pause")
}

test "the ring shades the next backward stretch" {
  tab = open_tab("/")
  outline = tab.attribute(css(".stretch.ember"), "d") else panic("there's no stretch")
  corners = outline[1..].split(' ').list()
  expect direction_of(corners[0]).round() == 82.0 and direction_of(corners[5]).round() == 98.0
}

fn direction_of(corner: Str) -> F64 {
  [x, y] = corner.split(',').list().filter_map(part => part.to_float()) else panic("not a point")
  (-y).atan2(x).to_degrees()
}

test "every panel fits a phone, and so do the controls" {
  tab = open_tab("/")
  tab.resize(360, 740)
  for topic in ["Coming reversals", "Planets", "Notes", "Passage"] {
    tab.click(topic)
    expect not tab.overflows_horizontally(css("html"))
  }

  fastest = tab.bounding_box("32×")
  expect fastest.x + fastest.width <= 360.0
}

test "a stranger can't break it" {
  set_time_limit(3m)
  tab = open_tab("/")
  tab.set_frame_rate(2)
  tab.run_random_steps(60)
}
