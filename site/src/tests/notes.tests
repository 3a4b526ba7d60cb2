import random
import test_tabs { css, open_tab, wait }
import ../rules/chart { direction_of, is_on_ring, note_nearest, point_at }
import ../rules/orbit { Point }
import ../rules/presets { Preset }
import ../sound/speaker { Speaker }
import ./helpers { Listener, click_sky, has_note, heard, note_count, sky, tones }
import ./opening { link_to }

with test_tabs, Speaker = Listener {}

// The lowest pitch, D4, is 301.5 from the center, and each step is 9.5 further out. Nocturne has D5
// at 0°, nothing at 3° and C5 at 6°.

test "a click pins a note and sounds it, and a second click takes it off" {
  tab = open_tab("/")
  before = note_count(tab)
  click_sky(tab, 329.5, -17.3)
  expect has_note(tab, "A4 at 3°") and note_count(tab) == before + 1
  expect tones().map(tone => tone.hertz) == [440.0]
  click_sky(tab, 329.5, -17.3)
  expect not has_note(tab, "A4 at 3°") and note_count(tab) == before
}

test "a click off the ring, or with the other button, does nothing" {
  tab = open_tab("/")
  click_sky(tab, 0.0, 250.0)
  tab.point_at(sky(), 329.5, -17.3)
  tab.right_click(sky())
  expect tab.is_disabled("Undo")
}

test "a stroke pins a phrase with no gaps, and is undone in one step" {
  tab = open_tab("/")
  before = note_count(tab)
  tab.point_at(sky(), 0.0, 301.5)
  tab.pointer_down()
  tab.point_at(sky(), 35.5, 337.6)
  tab.pointer_up()
  expect has_note(tab, "D4 at 270°") and has_note(tab, "G4 at 273°") and has_note(tab, "C5 at 276°")
  tab.click("Undo")
  expect note_count(tab) == before and tab.is_disabled("Undo")
}

test "a dragged note stops short of another, and doesn't wipe it out" {
  tab = open_tab("/")
  before = note_count(tab)
  tab.point_at(sky(), 349.0, 0.0)
  tab.pointer_down()
  tab.point_at(sky(), 329.5, -17.3)
  tab.point_at(sky(), 300.0, -31.5)
  tab.pointer_up()
  expect has_note(tab, "A4 at 3°") and has_note(tab, "C5 at 6°") and note_count(tab) == before
}

test "a note is played as soon as it's drawn, before the pointer lets go" {
  tab = open_tab("/")
  tab.set_frame_rate(4)
  tab.click("Play")

  // This puts D4 in place of the A4 at 84°, which Ember is about to reach.
  tab.point_at(sky(), 31.5, -299.8)
  tab.pointer_down()
  wait(1s)
  expect heard(:ember) == [294]
}

test "a second finger is ignored, and an interrupted touch changes nothing" {
  tab = open_tab("/")
  before = note_count(tab)
  tab.finger_down(sky(), 329.5, -17.3)
  tab.finger_down(sky(), 349.0, 0.0, finger: 2)
  tab.finger_up(finger: 2)
  expect has_note(tab, "A4 at 3°") and has_note(tab, "D5 at 0°")
  tab.cancel_touch()
  expect note_count(tab) == before and tab.is_disabled("Undo")
}

test "a finger that strays across the middle of the sky leaves the ring alone" {
  tab = open_tab("/")
  before = note_count(tab)
  tab.finger_down(sky(), 0.0, 330.0)
  tab.finger_move(sky(), 5.0, -200.0)
  tab.finger_up()
  expect note_count(tab) == before + 1 and has_note(tab, "D5 at 0°") and has_note(tab, "C5 at 6°")
}

// Lists the directions in which a straight move comes within a finger's width of the ring.
fn directions_touched(from: Point, to: Point) -> List<F64> {
  List
    .filled_by(201, i => F64(i) / 200.0)
    .map(part => Point { x: from.x + (to.x - from.x) * part, y: from.y + (to.y - from.y) * part })
    .filter(point => 240.0 < point.length() < 450.0)
    .map(direction_of)
}

test "a stroke pins notes where it meets the ring and nowhere else, however it wanders" {
  set_time_limit(3m)
  var chance = random.new(each(0..8))
  tab = open_tab(link_to(Preset.blank.piece()))

  // This leaves room for the pointer on every side of the sky.
  tab.resize(880, 1200)
  var at = point_at(340.0, 360.0 * chance.float())
  var touched: List<F64> = [direction_of(at)]
  tab.point_at(sky(), at.x, at.y)
  tab.pointer_down()
  for _ in 0..4 {
    next = point_at([60.0, 200.0, 300.0, 390.0, 500.0][chance.below(5)], 360.0 * chance.float())
    tab.point_at(sky(), next.x, next.y)
    touched.append(directions_touched(at, next))
    at = next
    if is_on_ring(at) {
      expect tab.count(css("[data-note$=' {3 * note_nearest(at).slot}°']")) == 1
    }
  }

  tab.pointer_up()
  for degrees in 0..360 by 3 {
    if not touched.any(it => (it - F64(degrees) + 180.0).floor_mod(360.0).is_near(180.0, 3.0)) {
      expect tab.count(css("[data-note$=' {degrees}°']")) == 0
    }
  }
}

// A browser doesn't count a finger as a press, which may start the sound, until it lifts.
test "the sound is woken as a finger lifts from the ring" {
  tab = open_tab("/")
  tab.finger_down(sky(), 329.5, -17.3)
  before = Speaker.wake.calls.size
  tab.finger_up()
  expect Speaker.wake.calls.size > before
}

// A tablet does this to a palm that rests beside the pen.
test "a stroke outlasts the canceling of another pointer" {
  tab = open_tab("/")
  tab.finger_down(sky(), 329.5, -17.3)
  tab.fire_event(sky(), "pointercancel")
  tab.finger_up()
  expect has_note(tab, "A4 at 3°")
}
