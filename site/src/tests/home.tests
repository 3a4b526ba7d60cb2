// Moving home to another planet rearranges the whole piece.
import test_tabs { open_tab, wait }
import ../sound/speaker { Speaker }
import ./helpers { Listener, heard, is_at, place_of, text_of }
import ./playback { play }

with test_tabs, Speaker = Listener {}

test "from Ember, Tide turns back on the same days, on the far side of the ring" {
  tab = open_tab("/")
  tab.set_frame_rate(10)
  tab.click("Listen from Ember")
  wait(1s)
  expect is_at(place_of(tab, ".world.ember"), 0.0, 0.0)
    and is_at(place_of(tab, ".system"), 0.0, 0.0)
  expect text_of(tab, ".lane strong") == "Amber | Tide | Iris | Moss"
  expect text_of(tab, ".lane.tide small") == "turns in 64 days"
  play(tab, "8×")
  wait(2s)

  // The stretch runs from 277° back to 262°, over F5 at 264° and C5 at 267°.
  expect heard(:tide)[..7] == [880, 698, 523, -523, -698, 698, 523]
  expect heard(:ember).is_empty()
}
