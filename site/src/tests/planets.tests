import test_tabs { css, open_tab, wait }
import ../sound/speaker { Speaker }
import ./helpers { Listener, click_sky, heard, is_at, place_of, sky, text_of, tones }

with test_tabs, Speaker = Listener {}

// The Sun starts at (-82.4, -14.5) and Ember at (19.4, -101.4). An AU is 83.6.

test "clicking a planet moves home to it" {
  tab = open_tab("/")
  click_sky(tab, 19.4, -101.4)
  expect tab.is_visible("Ember · home")
}

test "a dragged planet follows the pointer, and its reversal moves with it" {
  tab = open_tab("/")
  tab.point_at(sky(), 19.4, -101.4)
  tab.pointer_down()

  // This is 3 AU from the Sun, straight behind home.
  tab.point_at(sky(), 164.7, 29.0)
  expect is_at(place_of(tab, ".world.ember"), 164.7, 29.0)
  tab.pointer_up()
  expect text_of(tab, ".lane.ember small") == "going backward" and tab.is_visible("Tide · home")
  tab.click("Undo")
  expect text_of(tab, ".lane.ember small") == "turns in 64 days"
}

test "a planet plays from where it's being held" {
  tab = open_tab("/")
  tab.set_frame_rate(4)
  tab.click("8×")
  tab.point_at(sky(), 19.4, -101.4)
  tab.pointer_down()

  // From straight behind home, at 350°, Ember backs over the C6 at 348°.
  tab.point_at(sky(), 164.7, 29.0)
  tab.press("p")
  wait(250ms)
  expect heard(:ember) == [-1047]
}

test "the slider sets an orbit and its year, but stops short of a neighbor" {
  tab = open_tab("/")
  tab.click("Planets")
  tab.type("Orbit of Ember", "400")
  expect text_of(tab, ".planets .ember small") == "4.00 AU · 2922 days"

  // Ember keeps its 40.5° from the Sun, and the chart shrinks to 55.2 for an AU.
  expect is_at(place_of(tab, ".world.ember"), 113.5, -153.0)
  tab.type("Orbit of Ember", "105")
  expect text_of(tab, ".planets .ember small") == "1.15 AU · 450 days"
}

test "a slider that's let go over a neighbor's orbit is saved, as one step" {
  tab = open_tab("/")
  tab.click("Planets")
  box = tab.bounding_box("Orbit of Ember")
  tab.point_at("Orbit of Ember", box.width * 0.9, box.height / 2.0)
  tab.pointer_down()
  tab.point_at("Orbit of Ember", box.width * 0.43, box.height / 2.0)
  tab.pointer_up()
  expect tab.value("Orbit of Ember") == "265"
  tab.click("Undo")
  expect tab.value("Orbit of Ember") == "160" and tab.is_disabled("Undo")
}

test "there can be two to six planets, and home always stays" {
  tab = open_tab("/")
  tab.click("Planets")
  tab.click("Add a planet")
  expect tab.count(css(".lane")) == 5 and tab.is_disabled("Add a planet")
  expect tab.is_disabled("Remove Tide")
  for name in ["Iris", "Amber", "Ember", "Moss"] { tab.click("Remove {name}") }
  expect text_of(tab, ".lane strong") == "Rose" and tab.is_disabled("Remove Rose")
}

test "a new planet takes the nearest orbit that has room, and soon turns back" {
  tab = open_tab("/")
  tab.click("Planets")
  tab.click("Add a planet")
  expect text_of(tab, ".planets .rose small") == "1.39 AU · 599 days"
  tab.click("Coming reversals")
  expect text_of(tab, ".reversals .rose p") == "Rose retraces A5 C6"
  expect text_of(tab, ".reversals .rose small") == "in Virgo, days 160 to 229"
}

test "a muted planet is silent, and the others play their own instruments" {
  tab = open_tab("/")
  tab.click("Planets")
  tab.set_frame_rate(4)
  tab.click("Mute Amber")
  tab.type("Instrument of Ember", "Flute")
  tab.click("Play")
  wait(1s)
  expect heard(:amber).is_empty()
  expect tones().filter(tone => tone.hue == :ember).map(tone => tone.sound.instrument) == [:flute]
  tab.click("Mute Amber")
  wait(1s)
  expect not heard(:amber).is_empty()
}

test "a tap on a planet moves home, even if the finger wobbles" {
  tab = open_tab("/")
  tab.finger_down(sky(), 19.4, -101.4)
  tab.finger_move(sky(), 30.0, -101.4)
  tab.finger_up()
  expect tab.is_visible("Ember · home")
}
