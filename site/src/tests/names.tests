// These tests measure the planets' names as the browser draws them.
import test_tabs { BrowserTab, css, open_tab }
import ../rules/orbit { Orbit, Phase }
import ../rules/presets { Preset }
import ../rules/system { Hue, Name, Planet }
import ../sound/speaker { Speaker }
import ./helpers { Listener, choose }

with test_tabs, Speaker = Listener {}

fn overlapping_names(tab: BrowserTab) -> List<(Text, Text)> {
  (names, boxes) = (tab.texts(css(".world text")), tab.bounding_boxes(css(".world text")))
  var pairs = List<(Text, Text)>()
  for i, box in boxes {
    for j in 0..i {
      if box.overlaps(boxes[j]) { pairs.push((names[j], names[i])) }
    }
  }

  pairs
}

test "in our own sky, no name covers another, and home's is shown" {
  home = each("Earth", "Jupiter")
  tab = open_tab("/")
  choose(tab, "Our own sky")
  tab.click("Listen from {home}")
  for width in [1280, 360] {
    tab.resize(width, 800)
    expect overlapping_names(tab) == [] and tab.is_visible("{home} · home")
  }
}

// A link can bring any names.
const odd_names: List<Name> = ["Mercury", "WWWWWWWWWWWW", "mmmmmm", "Il", "Юпитер", "水星金星"]

test "no name covers another, wherever the planets are and whatever they're called" (
  phases: [Phase; 6],
  home: Hue,
  is_phone: Bool,
) {
  set_time_limit(5m)
  var piece = Preset.clockwork.piece()
  for i, planet in piece.system.outward() {
    orbit = Orbit { ..planet.orbit, phase: phases[i] }
    piece.system.put(Planet { ..planet, name: odd_names[i], orbit })
  }

  piece.system.move_home(home)
  tab = open_tab("/#{piece.code()}")
  tab.resize(if is_phone { 599 } else { 600 }, 800)
  expect overlapping_names(tab) == [] and tab.is_visible("{piece.system.home().name} · home")
}
