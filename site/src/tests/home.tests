import test_tabs { open_tab, wait }
import ../sound/speaker { Speaker }
import ./helpers { Listener, heard, is_at, place_of, text_of }
import ./opening { open_with_stored }
import ./playback { play }

with test_tabs, Speaker = Listener {}

test "from Ember, Tide turns back on the same days, on the far side of the ring" {
  tab = open_tab("/")
  tab.set_frame_rate(10)
  tab.click("Listen from Ember")
  wait(1s)
  expect is_at(place_of(tab, ".world.ember"), 0.0, 0.0)
    and is_at(place_of(tab, ".system"), 0.0, 0.0)
  expect text_of(tab, ".lane strong") == "Amber | Tide | Iris | Moss"
  expect text_of(tab, ".lane.tide small") == "turns in 64 days"
  play(tab, "8×")
  wait(2s)

  // The stretch runs from 277° back to 262°, over F5 at 264° and C5 at 267°.
  expect heard(:tide)[..7] == [880, 698, 523, -523, -698, 698, 523]
  expect heard(:ember).is_empty()
}

test "a change can be undone and redone, and outlasts a reload" {
  tab = open_tab("/")
  tab.click("Listen from Moss")
  tab.click("Listen from Moss")
  tab.click("Undo")
  expect tab.is_visible("Tide · home") and tab.is_disabled("Undo")
  tab.click("Redo")
  tab.reload()
  expect tab.is_visible("Moss · home")
}

test "Undo can't take back another tab's work" {
  (first, second) = (open_tab("/"), open_tab("/"))
  first.click("Listen from Moss")
  second.click("Listen from Iris")
  expect first.is_visible("Iris · home") and first.is_disabled("Undo")
}

test "the page works when its storage is damaged, or full" {
  tab = open_with_stored("piece", "nonsense")
  tab.set_storage_full(true)
  tab.click("Listen from Moss")
  expect tab.is_visible("Moss · home")
}
