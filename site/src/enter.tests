// What Enter does, straight after a digit and at other times.
import test_tabs { css }
import ./playing { open_muted, press_all, put, put_all, shown_tolls, text_of }

with test_tabs

const village = "/?town=farthingmarsh"

test "Enter after a toll or a note doesn't press the button that was last clicked" {
  tab = open_muted(village)
  put(tab, 0, 12)
  tab.click("Alder–Dock bridge, blank")
  tab.press("9")
  tab.click("Undo")
  press_all(tab, "1 3 enter")
  expect shown_tolls(tab)[..2] == [12, 13]

  for control in ["Clear", "Alder–Brine bridge, blank", "Pencil"] { tab.click(control) }
  press_all(tab, "1 enter 5 enter 6")
  expect text_of(tab, ".notes") == "1 5 6" and tab.attribute("Pencil", "aria-pressed") == "true"
  press_all(tab, "tab tab enter")
  expect tab.is_focused("Undo") and text_of(tab, ".notes") == "1 5"
}

test "Enter after the toll that solves the town leaves the replay playing, even if it's held" {
  tab = open_muted("/")
  put_all(tab, [3, 2, 7, 4, 6, 1])
  tab.click("Eel–Fen bridge, blank")
  tab.press("5")
  tab.key_down("enter")
  expect tab.is_visible("Pause")
  tab.key_repeat("enter")
  tab.key_up("enter")
  expect tab.is_visible("Pause")
  tab.press("enter")
  expect tab.is_visible("Play")
}
