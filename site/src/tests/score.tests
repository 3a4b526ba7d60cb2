import test_tabs { BrowserTab, css, open_tab, wait }
import ../rules/crossing { crossings }
import ../rules/presets { Preset }
import ../rules/units { to_days, to_ticks }
import ../sound/speaker { Speaker }
import ./helpers { Listener, has_note, heard, is_at, number_in, place_of, sky, text_of, tones }
import ./playback { play_for }

with test_tabs, Speaker = Listener {}

// Home gains 0.4986° a day on Ember, which starts 50.5° ahead. So it overtakes on day 101.3, and
// the stretch runs for 37.4 days on either side of that.
const first_pass = `.lane.ember [data-days="days 63 to 138"]`

// The playhead is 150 pixels from the left.
fn is_playhead_in_first_pass(tab: BrowserTab) -> Bool {
  left = place_of(tab, ".lane.ember .sheet").0 + number_in(tab, "{first_pass} rect", "x")
  left < 150.0 <= left + number_in(tab, "{first_pass} rect", "width")
}

test "the score marks a coming reversal, and joins the fifteen notes of its pass" {
  tab = open_tab("/")
  expect text_of(tab, ".lane strong") == "Amber | Ember | Iris | Moss"
  expect text_of(tab, ".lane.ember small") == "turns in 64 days"
  expect number_in(tab, "{first_pass} rect", "x").is_near(63.9 * 1.3, 0.5)
  expect number_in(tab, "{first_pass} rect", "width").is_near(74.8 * 1.3, 0.5)
  line = tab.attribute(css("{first_pass} polyline"), "points") else panic("there's no line")
  heights = line.split(' ').list().map(point => point.cut(',').1?.to_float() else 0.0)
  rising: List<F64> = [49.0, 39.0, 34.0, 29.0, 19.0]
  expect heights == rising + rising.reversed() + rising

  // The lane reaches to day 900, which takes in one more stretch, over the notes from 75° to 87°.
  expect tab.count(css(".lane.ember .backward")) == 5 + 2
}

test "backward notes sound just while the playhead is in the marked stretch" {
  set_time_limit(2m)
  tab = open_tab("/")
  tab.set_frame_rate(10)
  tab.click("Play")
  var count = 0
  while count < 15 {
    wait(100ms)
    if heard(:ember).size == count { continue }
    is_backward = heard(:ember)[count] < 0
    expect is_playhead_in_first_pass(tab) == is_backward
    expect (text_of(tab, ".lane.ember small") == "going backward") == is_backward
    count += 1
  }
}

test "dragging the score travels in silence, and the music goes on from there" {
  tab = open_tab("/")
  tab.set_frame_rate(4)
  tab.point_at(css(".lanes"), 400.0, 50.0)
  tab.pointer_down()
  tab.point_at(css(".lanes"), 301.0, 50.0)
  tab.pointer_up()
  expect text_of(tab, ".day") == "Day 76" and tones().is_empty()
  tab.click("Play")
  wait(700ms)
  expect heard(:ember) == [-1047]

  // Holding the score holds the sky.
  tab.point_at(css(".lanes"), 400.0, 50.0)
  tab.pointer_down()
  wait(2s)
  expect heard(:ember) == [-1047]
  tab.pointer_up()
  wait(700ms)
  expect heard(:ember) == [-1047, -784]
}

test "the score, its ruler and the chart all show the same day" {
  tab = open_tab("/")
  play_for(tab, "32×", 150ms)

  // That has moved the playhead by 57.6 days.
  expect place_of(tab, ".lane.ember .sheet").0.is_near(150.0 - 57.6 * 1.3, 0.01)
  expect place_of(tab, ".ruler g") == place_of(tab, ".lane.ember .sheet")
  expect tab.attribute(css(".ruler text", text: "day 100"), "x") == "135"
  expect is_at(place_of(tab, ".world.ember"), -8.3, -63.6)
  expect number_in(tab, ".needle.ember", "x1").is_near(-38.0, 0.1)

  // Ember first crosses A4 on day 10.46.
  line = tab.attribute(css("{first_pass} polyline"), "points") else panic("there's no line")
  expect (line.cut(',').0.to_float() else 0.0).is_near(10.46 * 1.3, 0.05)
}

// The lane is laid out afresh on day 200, so these are its fullest reaches ahead and behind.
test "every note in sight is drawn at its day and pitch, and a backward one is an arrow" {
  set_time_limit(2m)
  pixels = each(259.0, 261.0)
  tab = open_tab("/")
  tab.point_at(css(".lanes"), 400.0, 50.0)
  tab.pointer_down()
  tab.point_at(css(".lanes"), 400.0 - pixels, 50.0)
  tab.pointer_up()

  slide = place_of(tab, ".lane.ember .sheet").0
  var drawn = List<(F64, F64, Bool)>()
  for number in 1..=tab.count(css(".lane.ember .sheet > path")) {
    note = ".lane.ember .sheet > path:nth-of-type({number})"
    (x, y) = place_of(tab, note)
    is_arrow = tab.attribute(css(note), "d") == "M-5,0 L4,-4.5 V4.5Z"
    if 0.0 < slide + x <= 1100.0 { drawn.push((slide + x, y, is_arrow)) }
  }

  piece = Preset.nocturne.piece()
  (from, to) = (to_ticks((pixels - 150.0) / 1.3), to_ticks((pixels + 950.0) / 1.3))
  written = crossings(piece.system.voices()[1].track, piece.ring, from, to)
  expect drawn.size == written.size > 50
  for i, note in written {
    (x, y, is_arrow) = drawn[i]
    expect x.is_near(150.0 - pixels + to_days(note.time) * 1.3, 0.05)
    expect y == 64.0 - 5.0 * F64(note.pitch) and is_arrow == (note.heading == :backward)
  }
}

test "a second finger doesn't end a drag of the score" {
  tab = open_tab("/")
  tab.finger_down(css(".lanes"), 400.0, 50.0)
  tab.finger_down(css(".lanes"), 500.0, 50.0, finger: 2)
  tab.finger_up(finger: 2)
  tab.finger_move(css(".lanes"), 301.0, 50.0)
  tab.finger_up()
  expect text_of(tab, ".day") == "Day 76"
}

test "scrolling the page by the score doesn't end a solo" {
  tab = open_tab("/")
  tab.set_frame_rate(4)
  tab.click("Hear Moss alone")
  tab.finger_down(css(".lanes"), 400.0, 150.0)
  tab.finger_move(css(".lanes"), 403.0, 50.0)
  tab.finger_up()
  expect text_of(tab, ".lane.silent strong") == "Amber | Ember | Iris" and tab.is_visible("Pause")
}

test "only a sideways drag of the score moves the playhead" {
  set_time_limit(3m)
  tab = open_tab("/")
  tab.resize(360, 740)
  slide = place_of(tab, ".ruler g")
  for (x, y) in [(2.0, 0.0), (-2.0, 1.0)] {
    tab.point_at(css(".lanes"), 200.0, 100.0)
    tab.pointer_down()
    tab.point_at(css(".lanes"), 200.0 + x, 100.0 + y)
    tab.pointer_up()
    expect place_of(tab, ".ruler g") == slide
  }

  for (x, y) in [(8.0, 0.0), (-6.0, 5.0), (3.0, -90.0), (-40.0, 90.0), (100.0, -160.0)] {
    tab.finger_down(css(".lanes"), 200.0, 100.0)
    tab.finger_move(css(".lanes"), 200.0 + x, 100.0 + y)
    tab.finger_up()
    expect place_of(tab, ".ruler g") == slide
  }

  // A real drag can still come back to within a pixel of where it began.
  tab.point_at(css(".lanes"), 200.0, 100.0)
  tab.pointer_down()
  for x in [150.0, 199.0] { tab.point_at(css(".lanes"), x, 100.0) }
  expect place_of(tab, ".ruler g").0 == slide.0 - 1.0
}

test "a drag of the sky or the score heeds no other pointer" {
  set_time_limit(3m)
  tab = open_tab("/")
  tab.finger_down(css(".lanes"), 400.0, 50.0)
  tab.finger_down(sky(), 329.5, -17.3, finger: 2)
  for event in ["pointerdown", "pointermove", "pointerup", "pointercancel"] {
    tab.fire_event(css(".lanes"), event)
    tab.fire_event(sky(), event)
  }

  tab.finger_up(finger: 2)
  tab.finger_move(css(".lanes"), 301.0, 50.0)
  expect text_of(tab, ".day") == "Day 76" and has_note(tab, "A4 at 3°")
}
