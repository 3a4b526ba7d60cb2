// These tests measure the planets' names as the browser draws them.
import test_tabs { BrowserTab, css, open_tab }
import ../sound/speaker { Speaker }
import ./helpers { Listener, choose }

with test_tabs, Speaker = Listener {}

fn overlapping_names(tab: BrowserTab) -> List<(Text, Text)> {
  (names, boxes) = (tab.texts(css(".world text")), tab.bounding_boxes(css(".world text")))
  var pairs = List<(Text, Text)>()
  for i, box in boxes {
    for j in 0..i {
      if box.overlaps(boxes[j]) { pairs.push((names[j], names[i])) }
    }
  }

  pairs
}

test "in our own sky, no name covers another, and home's is shown" {
  home = each("Earth", "Jupiter")
  tab = open_tab("/")
  choose(tab, "Our own sky")
  tab.click("Listen from {home}")
  for width in [1280, 360] {
    tab.resize(width, 800)
    expect overlapping_names(tab) == [] and tab.is_visible("{home} · home")
  }
}
