// Nothing that a person has composed is lost to a look at another piece.
import test_tabs { css, open_tab }
import ../rules/presets { Preset }
import ../sound/speaker { Speaker }
import ./helpers { Listener, choose, text_of }

with test_tabs, Speaker = Listener {}

test "one's own piece outlasts a look at another, and a reload" {
  tab = open_tab("/")
  tab.click("New phrase for Ember")
  if each(true, false) {
    choose(tab, "One loop")
  } else {
    tab.visit("/#{Preset.almanac.piece().code()}")
    tab.click("Listen from Mars")
  }

  tab.reload()
  tab.click("Pieces")
  expect tab.count(css("[role=menuitem]")) == Preset.all.size + 1
  tab.click(css("[role=menuitem]", showing: "Set aside 1"))
  expect text_of(tab, ".reversals .ember b") == "D4 F4 G4 A4 D5"
}
