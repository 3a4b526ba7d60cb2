// These tests measure the planets' names as the browser draws them.
import random
import test_tabs { BrowserTab, becomes_true, css, open_tab }
import ../rules/chart { Chart, half_width }
import ../rules/labels { place_labels }
import ../rules/orbit { Orbit }
import ../rules/presets { Preset }
import ../rules/system { Hue, Name, Planet }
import ../rules/units { full_turn }
import ../sound/speaker { Speaker }
import ./helpers { Listener, choose, text_of }
import ./opening { link_to }
import ./playback { play }

with test_tabs, Speaker = Listener {}

fn overlapping_names(tab: BrowserTab) -> List<(Text, Text)> {
  (names, boxes) = (tab.texts(css(".world text")), tab.bounding_boxes(css(".world text")))
  var pairs = List<(Text, Text)>()
  for i, box in boxes {
    for j in 0..i {
      if box.overlaps(boxes[j]) { pairs.push((names[j], names[i])) }
    }
  }

  pairs
}

// A disc's halo counts as part of it.
fn names_on_discs(tab: BrowserTab) -> List<Text> {
  (names, boxes) = (tab.texts(css(".world text")), tab.bounding_boxes(css(".world text")))
  discs = tab.bounding_boxes(css(".world circle"))
  var found = List<Text>()
  for i, name in names {
    if not name.ends_with(" · home") and discs.any(disc => disc.overlaps(boxes[i])) {
      found.push(name)
    }
  }

  found
}

test "on day 0 of Clockwork, no disc touches any name but home's" {
  tab = open_tab("/")
  choose(tab, "Clockwork")
  for width in [1280, 360] {
    tab.resize(width, 800)
    expect names_on_discs(tab) == [] and tab.is_visible("Tide · home")
  }
}

test "in our own sky, no name covers another, and home's is shown" {
  home = each("Earth", "Jupiter")
  tab = open_tab("/")
  choose(tab, "Our own sky")
  tab.click("Listen from {home}")
  for width in [1280, 360] {
    tab.resize(width, 800)
    expect overlapping_names(tab) == [] and tab.is_visible("{home} · home")
  }
}

test "a crowded name moves round its planet, and is only left out until there's room" {
  tab = open_tab("/")
  tab.set_frame_rate(4)
  choose(tab, "Our own sky")
  expect text_of(tab, ".world text") == "Mercury | Venus | Mars | Jupiter | Earth · home"
  tab.click("Listen from Jupiter")
  tab.resize(360, 800)
  play(tab, "8×")
  expect becomes_true(10s, () => tab.count(css(".world text")) < 5)
  expect becomes_true(10s, () => tab.count(css(".world text")) == 5)
}

// A link can bring any names.
const odd_names: List<Name> = ["Mercury", "WWWWWWWWWWWW", "mmmmmm", "Il", "Юпитер", "水星金星"]

test "no name meets another or a disc, wherever the planets are and whatever they're called" {
  set_time_limit(3m)
  (home, spread) = (each(Hue.all), each(1, full_turn / 8, full_turn / 2, full_turn))
  var chance = random.new(Int(home) + spread)
  var piece = Preset.clockwork.piece()
  for i, planet in piece.system.outward() {
    orbit = Orbit { ..planet.orbit, phase: chance.below(spread) }
    piece.system.put(Planet { ..planet, name: odd_names[i], orbit })
  }

  piece.system.move_home(home)
  tab = open_tab(link_to(piece))
  for width in [599, 600] {
    tab.resize(width, 800)
    expect overlapping_names(tab) == [] and tab.is_visible("{piece.system.home().name} · home")
    expect names_on_discs(tab) == []

    // What's drawn last is on top.
    expect tab.count(css(".world:last-child .home ~ text")) == 1
  }
}

test "a name fits in the room that's kept for it" {
  set_time_limit(3m)
  var piece = Preset.blank.piece()
  tab = open_tab("/")

  // These are the widest of their kinds.
  for letter in "rtfbgmwMW@%OQ#0Ж水".chars {
    piece.system.put(Planet { ..piece.system.outward()[1], name: "{letter}".repeat(4) })
    tab.visit(link_to(piece))
    chart = Chart { home: piece.system.home().orbit, zoom: 100.0 }
    label = place_labels(piece.system, chart, 0.0, 14.0)[1]
    units = 2.0 * half_width / tab.bounding_box(css("#sky")).width
    box = tab.bounding_box(css(".world text", text: label.text))
    expect box.width * units <= label.width and box.height * units <= label.height
  }
}
