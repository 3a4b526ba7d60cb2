// Each change can be undone, until the page is closed or another tab changes the piece.
import test_tabs { open_tab }
import ../sound/speaker { Speaker }
import ./helpers { Listener }

with test_tabs, Speaker = Listener {}

test "a change can be undone and redone, and outlasts a reload" {
  tab = open_tab("/")
  tab.click("Listen from Moss")
  tab.click("Listen from Moss")
  tab.click("Undo")
  expect tab.is_visible("Tide · home") and tab.is_disabled("Undo")
  tab.click("Redo")
  tab.reload()
  expect tab.is_visible("Moss · home")
}

test "Undo can't take back another tab's work" {
  (first, second) = (open_tab("/"), open_tab("/"))
  first.click("Listen from Moss")
  second.click("Listen from Iris")
  expect first.is_visible("Iris · home") and first.is_disabled("Undo")
}
