import test_tabs { css, open_tab }
import ./playing { heading, open_muted, press_all, put, shown_tolls, text_of }

with test_tabs

test "a town can be solved by the keyboard alone" {
  tab = open_muted("/")
  press_all(tab, "right right 1 up 2 up 3 up right right 7 right down 6 left 4 down right 5")
  expect tab.is_visible("The ledger balances!")
  tab.type("Bridges crossed", "7")
  expect shown_tolls(tab) == [3, 2, 7, 4, 6, 1, 5]
}

test "the arrows go from the start to whatever is straight ahead, and only a bridge takes a digit" {
  tab = open_muted("/")
  for (key, ledger) in [("left", "Dock"), ("left", "Dock"), ("up", "Alder")] {
    tab.press(key)
    expect text_of(tab, ".ledger h3") == ledger
  }

  tab.press("3")
  expect text_of(tab, ".gate text") == ""
  tab.press("right")
  expect heading(tab) == "Toll for Alder–Brine"
  tab.press("alt+3")
  expect text_of(tab, ".gate text") == ""
  tab.press("3")
  expect shown_tolls(tab) == [3, 0, 0, 0, 0, 0, 0]
}

test "the shortcuts erase, undo, redo and ask for hints" {
  tab = open_muted("/")
  tab.click(css("#bridge-0"))
  press_all(tab, "3 delete ctrl+z")
  expect shown_tolls(tab)[0] == 3
  press_all(tab, "ctrl+shift+z h h h")
  expect shown_tolls(tab) == [0, 0, 0, 0, 0, 1, 0]
}

test "holding H down buys only one hint" {
  tab = open_muted("/")
  tab.key_down("h")
  for _ in 0..6 { tab.key_repeat("h") }
  expect text_of(tab, "#debt") == "You owe 1 coin"
}

test "Undo repeats while its keys are held, and the pencil doesn't" {
  tab = open_muted("/")
  for (bridge, toll) in [(5, 1), (1, 2), (0, 3)] { put(tab, bridge, toll) }
  for key in ["ctrl", "z"] { tab.key_down(key) }
  tab.key_repeat("z")
  for key in ["z", "ctrl"] { tab.key_up(key) }
  expect shown_tolls(tab) == [0, 0, 0, 0, 0, 1, 0]
  tab.key_down("p")
  for _ in 0..3 { tab.key_repeat("p") }
  expect tab.attribute("Pencil", "aria-pressed") == "true"
}

test "keys that are pressed in the help don't reach the map" {
  tab = open_tab("/")
  tab.click(css("#bridge-0"))
  tab.click("How to play")
  expect tab.is_visible("Tolls pair up")
  tab.press("3")
  tab.press("escape")
  expect not tab.is_visible("Tolls pair up") and text_of(tab, "#count") == "0 of 7 placed"
}
