import test_tabs { becomes_true, css, open_tab, wait }
import ../rules/presets { Preset }
import ../rules/system { Hue }
import ../sound/speaker { Speaker }
import ./helpers { Listener, choose, ember_pass, heard, is_at, place_of, text_of }
import ./opening { link_to }
import ./playback { play, play_for, start_delay }

with test_tabs, Speaker = Listener {}

test "the sky moves at the chosen speed, and only while it's playing" {
  tab = open_tab("/")
  wait(1s)
  expect text_of(tab, ".day") == "Day 0"
  tab.click("Play")
  wait(start_delay + 1s)
  expect text_of(tab, ".day") == "Day 12"

  // Pausing steps past just the 0.3 days that are about to sound.
  tab.click("Pause")
  wait(1s)
  expect text_of(tab, ".day") == "Day 12"
  tab.click("Back to the start")
  play(tab, "2×")
  wait(start_delay + 1030ms)
  expect text_of(tab, ".day") == "Day 24"
}

test "Ember plays its phrase forward, backward and forward, at any speed" {
  set_time_limit(2m)
  (speed, time) = each(("1×", 17s), ("8×", 3s), ("32×", 1s))
  tab = open_tab("/")
  tab.set_frame_rate(4)
  play(tab, speed)
  wait(time)
  expect heard(:ember)[..15] == ember_pass
  expect heard(:tide).is_empty()
}

test "the README's example runs as it's shown" {
  set_time_limit(2m)
  tab = open_tab("/")
  tab.set_frame_rate(4)
  choose(tab, "One loop")
  tab.click("Play")
  phrase: List<Int> = [294, 330, 370, 440, 587]
  pass = phrase + phrase.reversed().map(hertz => -hertz) + phrase
  for count in [5, 10, 15] {
    wait(4s)
    expect heard(:ember) == pass[..count]
    wait(2s)
    expect heard(:ember).size == count
  }

  tab.click("Back to the start")
  tab.click("Repeat Ember's pass")
  tab.click("32×")
  wait(1200ms)
  expect heard(:ember)[..45] == pass + pass + pass
}

test "pausing, changing speed and hiding the tab neither lose a note nor repeat one" {
  set_time_limit(2m)
  tab = open_tab("/")
  for speed in ["2×", "8×", "½×", "32×", "1×"] {
    tab.click("Play")
    wait(70ms)
    tab.click(speed)
    wait(30ms)
    tab.click("Pause")
  }

  play(tab, "32×")
  wait(500ms)
  tab.click("Pause")
  expect heard(:ember)[..15] == ember_pass
  before = heard(:ember).size
  tab.click("Back to the start")
  play(tab, "8×")
  tab.hide()
  wait(3s)
  expect heard(:ember)[before..before + 15] == ember_pass
}

test "the note that ripples is the one that sounded" {
  tab = open_tab("/")
  expect tab.count(css(".ripple")) == 0
  tab.click("Play")
  expect becomes_true(2s, () => heard(:ember) == [440])
  tab.click("Pause")

  // A4 is 330 from the center, at 84°.
  expect is_at(place_of(tab, ".ripple.ember"), 34.5, -328.2)
}

test "a note that didn't sound doesn't ripple, whether it was muted or jumped over" {
  tab = open_tab("/")
  tab.set_frame_rate(4)
  if each(true, false) {
    for label in ["Planets", "Mute Ember"] { tab.click(label) }
    play_for(tab, "8×", 150ms)
  } else {
    tab.point_at(css(".lanes"), 400.0, 50.0)
    tab.pointer_down()
    tab.point_at(css(".lanes"), 381.0, 50.0)
    tab.pointer_up()
  }

  // Ember crossed its first note on day 10.
  expect text_of(tab, ".day") == "Day 14" and heard(:ember).is_empty()
  expect tab.count(css(".ripple.ember")) == 0
}

test "nor does it ripple once its planet is unmuted" {
  tab = open_tab("/")
  for label in ["Planets", "Mute Ember"] { tab.click(label) }
  play_for(tab, "8×", 150ms)
  tab.click("Mute Ember")
  expect heard(:ember).is_empty() and tab.count(css(".ripple.ember")) == 0
}

test "each planet has a ripple for each note that it has just sounded, whatever changes next" {
  tab = open_tab(link_to(Preset.clockwork.piece()))

  // That plays 3.6 days, which is less than a ripple lasts.
  for label in ["Planets", "Mute Iris"] { tab.click(label) }
  play_for(tab, "2×", 150ms)
  expect heard(:amber).size > 0
  tab.click(each("Listen from Amber", "Mute Iris", "Mute Amber", "Remove Amber", "Undo", "Notes"))
  if tab.is_visible("Clear the whole ring") { tab.click("Clear the whole ring") }
  for hue in Hue.all {
    expect tab.count(css(".ripple.{hue.name}")) == heard(hue).size
  }
}
