// Each place where the page names a direction is held to one list of bounds.
import test_tabs { css, open_tab, role }
import ../rules/constellation { constellation_at }
import ../rules/units { degree, full_turn }
import ../sound/speaker { Speaker }
import ./helpers { Listener, has_note }
import ./opening { open_on_touch_screen }

const bounds: List<(Text, Int, Int)> = [
  ("Aries", 29, 53), ("Taurus", 53, 90), ("Gemini", 90, 118), ("Cancer", 118, 138),
  ("Leo", 138, 174), ("Virgo", 174, 218), ("Libra", 218, 241), ("Scorpius", 241, 248),
  ("Ophiuchus", 248, 266), ("Sagittarius", 266, 300), ("Capricornus", 300, 328),
  ("Aquarius", 328, 352), ("Pisces", 352, 360 + 29),
]

test "a constellation runs from its own bound to just short of the next, on any trip round" (
  turns: i16,
) {
  for (name, from, to) in bounds {
    for whole in from..to {
      angle = Int(turns) * full_turn + whole * degree
      expect constellation_at(angle).title == name
      expect constellation_at(angle + degree - 1).title == name
    }
  }
}

test "the ring has a line at each bound, and each name midway between its two"
    with test_tabs, Speaker = Listener {} {
  tab = open_tab("/")
  expect tab.count(css("#sky .border")) == bounds.size
  sky = tab.bounding_box(css("#sky"))
  for (name, from, to) in bounds {
    expect tab.count(
      css("#sky .border[transform='rotate({if to > 360 { 360 - from } else { -from }})']")
    ) == 1
    box = tab.bounding_box(css("#sky text", text: name))
    x = box.x + box.width / 2.0 - (sky.x + sky.width / 2.0)
    y = box.y + box.height / 2.0 - (sky.y + sky.height / 2.0)
    middle = (F64(from + to) / 2.0).floor_mod(360.0)
    expect (-y).atan2(x).to_degrees().floor_mod(360.0).is_near(middle, 0.2)
  }
}

test "the close-up shows just the slots of the constellation that's chosen"
    with test_tabs, Speaker = Listener {} {
  tab = open_tab("/")
  tab.click("Notes")
  for (name, from, to) in bounds {
    tab.type("Part of the sky", name)
    var labels = List<Text>()
    for whole in from..to {
      if whole % 3 == 0 { labels.push("{whole % 360}°") }
    }

    expect tab.texts(css("[role=radiogroup] small")) == labels
  }
}

test "on a phone, every slot is in reach of a finger, and all of Virgo's can be set"
    with test_tabs, Speaker = Listener {} {
  set_time_limit(2m)
  tab = open_on_touch_screen(360, 740)
  tab.click("Notes")
  for (name, _, _) in bounds {
    tab.type("Part of the sky", name)
    expect tab.bounding_boxes(css("[role=radiogroup]"))
      .all(box => box.width >= 23.0 and box.x >= 0.0 and box.x + box.width <= 360.0)
  }

  tab.type("Part of the sky", "Virgo")
  for whole in 174..=216 by 3 {
    tab.tap(role(:radio, "D4 at {whole}°"))
    expect has_note(tab, "D4 at {whole}°")
  }
}

test "the keyboard reaches each slot in turn, past 0° and past a fold"
    with test_tabs, Speaker = Listener {} {
  set_time_limit(2m)
  (name, first, last) = each(("Pisces", 354, 387), ("Virgo", 174, 216))
  tab = open_tab("/")
  tab.resize(360, 740)
  tab.click("Notes")
  tab.click("Clear the whole ring")
  tab.type("Part of the sky", name)
  tab.focus("Scale")
  for whole in first..=last by 3 {
    tab.press("tab")
    tab.press("up")
    expect has_note(tab, "D4 at {whole % 360}°")
  }
}
