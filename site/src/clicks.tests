// A double click counts as one click.
import test_tabs { css }
import ./playing { open_muted, shown_tolls, text_of }

with test_tabs

test "a double click on the second pick starts no new move" {
  tab = open_muted("/")
  tab.click("Dock–Eel bridge, blank")
  tab.double_click(css("#coin-1"))
  expect text_of(tab, "#prompt") == "Pick a bridge, then its toll"
  tab.click("Toll 2")
  tab.double_click(css("#bridge-1"))
  for control in ["Toll 3", "Alder–Brine bridge, blank"] { tab.click(control) }
  expect shown_tolls(tab) == [3, 2, 0, 0, 0, 1, 0]
  for _ in 0..3 { tab.click("Undo") }
  expect shown_tolls(tab) == [0, 0, 0, 0, 0, 0, 0] and tab.is_disabled("Undo")
}
