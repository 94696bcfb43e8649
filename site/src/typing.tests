// What's typed is kept, unless the player cancels, replaces or mistypes it, or is told.
import test_tabs { css, open_tab }
import ./playing { dropped_move, open_muted, press_all, put, shown_tolls, text_of }

with test_tabs

// They have 13 and 30 bridges.
const village = "/?town=farthingmarsh"
const capital = "/?town=pinchbury"

test "a half-typed note is kept when a coin is clicked, as a step of its own" {
  tab = open_muted(village)
  for control in ["Pencil", "Alder–Brine bridge, blank"] { tab.click(control) }
  tab.press("1")
  tab.click("Toll 5")
  expect tab.is_visible("Alder–Brine bridge, maybe 1 or 5")
  tab.click("Undo")
  expect tab.is_visible("Alder–Brine bridge, maybe 1")
}

test "two digits that make no toll are two notes, but no toll" {
  tab = open_muted(capital)
  for control in ["Pencil", "Alder–Brine bridge, blank"] { tab.click(control) }
  press_all(tab, "3 4 5")
  tab.click("Alder–Eel bridge, blank")
  press_all(tab, "3 1 2")
  for control in ["Pencil", "Brine–Coot bridge, blank"] { tab.click(control) }
  press_all(tab, "3 4")
  expect text_of(tab, "#bridge-0 text") == "3 4 5" and text_of(tab, "#bridge-1 text") == "3 12"
  expect text_of(tab, "#bridge-2 text") == "" and text_of(tab, "#count") == "0 of 30 placed"
}

test "Redo with nothing to redo leaves a half-typed number alone" {
  tab = open_muted(capital)
  tab.click("Alder–Brine bridge, blank")
  press_all(tab, "2 ctrl+shift+z 7")
  expect shown_tolls(tab)[0] == 27
}

test "a window says so when another's toll costs it a half-typed one" {
  (first, second) = (open_muted(village), open_tab(village))
  first.click("Alder–Brine bridge, blank")
  first.press("1")
  put(second, 3, 5)
  expect text_of(first, ".gate text") == "5" and text_of(second, ".gate text") == "5"
  expect first.is_visible(dropped_move) and second.count(css(".toast")) == 0
}
