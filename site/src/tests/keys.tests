import test_tabs { open_tab, role }
import ../rules/presets { Preset }
import ../sound/speaker { Speaker }
import ./helpers { Listener, has_note, sky, text_of, tones }
import ./opening { link_to }

with test_tabs, Speaker = Listener {}

test "the keys play, pause, move home, undo and redo" {
  tab = open_tab("/")
  tab.press("space")
  expect tab.is_visible("Pause")
  tab.press("p")
  expect tab.is_visible("Play")
  for _ in 0..4 { tab.press("h") }
  expect tab.is_visible("Amber · home")
  tab.press("ctrl+z")
  expect tab.is_visible("Moss · home")
  tab.press("ctrl+shift+z")
  expect tab.is_visible("Amber · home")
}

test "the space bar is left to a button that has the focus" {
  tab = open_tab("/")
  tab.press_in("How it works", "space")
  expect tab.has_text(role(:dialog), "three times")
  tab.press("escape")
  expect tab.count(role(:dialog)) == 0 and tab.is_visible("Play")
}

test "Escape or Undo gives up a drag" {
  tab = open_tab("/")
  tab.point_at(sky(), 349.0, 0.0)
  tab.pointer_down()
  tab.point_at(sky(), 329.5, -17.3)
  expect not has_note(tab, "D5 at 0°")
  tab.press(each("escape", "ctrl+z"))
  tab.point_at(sky(), 320.0, -17.3)
  tab.pointer_up()
  expect has_note(tab, "D5 at 0°") and tab.is_disabled("Undo")
}

test "Undo in the middle of any drag takes back just that drag" {
  tab = open_tab("/")
  tab.click("New phrase for Ember")
  tab.click("Planets")
  (target, x, y) = each(
    (sky(), 329.5, -17.3),
    (sky(), 349.0, 0.0),
    (sky(), 19.4, -101.4),
    (Text("Orbit of Ember"), 120.0, 8.0),
  )
  before = tab.stored(:local, "piece")
  tab.point_at(target, x, y)
  tab.pointer_down()
  tab.point_at(target, x - 20.0, y - 4.0)
  tab.press("ctrl+z")
  tab.pointer_up()
  expect tab.stored(:local, "piece") == before and tab.is_disabled("Redo")
}

test "a key that's held down plays just once" {
  key = each("p", "space")
  tab = open_tab("/")
  tab.key_down(key)
  tab.key_repeat(key)
  expect tab.is_visible("Pause")
}

test "the arrows take a planet past its neighbors' orbits" {
  tab = open_tab("/")
  tab.click("Planets")
  tab.type("Orbit of Ember", "169")
  tab.press_in("Orbit of Ember", "right")
  expect tab.value("Orbit of Ember") == "265"
  tab.press("down")
  expect tab.value("Orbit of Ember") == "169"
}

test "the keys move a planet round its orbit" {
  tab = open_tab("/")
  tab.click("Planets")

  // Home gains half a degree a day on Ember.
  tab.press_in("Orbit of Ember", "shift+right")
  expect text_of(tab, ".lane.ember small") == "turns in 66 days"
  for _ in 0..2 { tab.press("shift+left") }
  expect text_of(tab, ".lane.ember small") == "turns in 62 days"
  expect tab.value("Orbit of Ember") == "160"
  tab.reload()
  expect text_of(tab, ".lane.ember small") == "turns in 62 days"
}

test "the keys travel in time, in silence" {
  tab = open_tab("/")
  for (key, day) in [("l", 10), ("l", 20), ("shift+j", 19), ("j", 9), ("j", -1), ("shift+l", 0)] {
    tab.press(key)
    expect text_of(tab, ".day") == "Day {day}"
  }

  expect tones().is_empty()
}

test "the arrows visit each orbit that has room, in order, and stop at the ends" {
  set_time_limit(3m)
  (key, start) = each(("right", "30"), ("left", "550"))
  var piece = Preset.blank.piece()
  piece.system.add_planet(0.0)
  piece.system.place(:iris, 460, 0.0, 0.0)
  tab = open_tab(link_to(piece))
  tab.click("Planets")
  tab.type("Orbit of Ember", start)

  // The neighbors are at 100 and 460.
  var radii = List<Int>()
  for (from, to) in [(30, 86), (115, 400), (529, 550)] {
    for radius in from..=to { radii.push(radius) }
  }

  if key == "left" { radii.reverse() }
  for radius in radii[1..] + [radii[radii.size - 1]] {
    tab.press_in("Orbit of Ember", key)
    expect tab.value("Orbit of Ember") == "{radius}"
  }
}
