import test_tabs { css }
import ./playing { heading, open_muted, press_all, put, shown_tolls, text_of, village }

with test_tabs

test "a town can be solved by the keyboard alone" {
  tab = open_muted("/")
  press_all(tab, "right right 1 up 2 up 3 up right right 7 right down 6 left 4 down right 5")
  expect tab.is_visible("The ledger balances!")
  tab.type("Bridges crossed", "7")
  expect shown_tolls(tab) == [3, 2, 7, 4, 6, 1, 5]
}

test "the arrows go from the start to whatever is straight ahead, and only a bridge takes a digit" {
  tab = open_muted("/")
  for (key, ledger) in [("left", "Dock"), ("left", "Dock"), ("up", "Alder")] {
    tab.press(key)
    expect text_of(tab, ".ledger h3") == ledger
  }

  tab.press("3")
  expect text_of(tab, ".gate text") == ""
  tab.press("right")
  expect heading(tab) == "Toll for Alder–Brine"
  tab.press("alt+3")
  expect text_of(tab, ".gate text") == ""
  tab.press("3")
  expect shown_tolls(tab) == [3, 0, 0, 0, 0, 0, 0]
}

test "typing 12 doesn't take toll 1 from its bridge on the way" {
  tab = open_muted(village)
  put(tab, 5, 1)
  tab.click(css("#bridge-0"))
  tab.press("1")
  expect heading(tab) == "Another digit, or Enter for 1"
  tab.press("2")
  expect shown_tolls(tab)[..6] == [12, 0, 0, 0, 0, 1]
}

test "half a number is kept by Enter or by moving on, and dropped by a change of mind" {
  (keys, toll) = each(
    ("1 enter", 1),
    ("1 right", 1),
    ("1 tab", 1),
    ("1 p", 1),
    ("1 h", 1),
    ("1 escape", 9),
    ("1 backspace", 9),
    ("1 ctrl+z", 9),
    ("1 5", 9),
    ("0", 9),
  )
  tab = open_muted(village)
  tab.click(css("#bridge-0"))
  press_all(tab, "9 {keys}")
  expect shown_tolls(tab)[..2] == [toll, 0] and tab.count(css(".typed")) == 0
}

test "a coin that's in hand can be carried to a bridge by Tab" {
  tab = open_muted("/")
  tab.click("Toll 2")
  tab.focus(css("#bridge-0"))
  press_all(tab, "tab enter")
  expect shown_tolls(tab)[..2] == [0, 2]
}

test "the shortcuts erase, undo, redo and ask for hints" {
  tab = open_muted("/")
  tab.click(css("#bridge-0"))
  press_all(tab, "3 delete ctrl+z")
  expect shown_tolls(tab)[0] == 3
  press_all(tab, "ctrl+shift+z h h h")
  expect shown_tolls(tab) == [0, 0, 0, 0, 0, 1, 0]
}

test "holding H down buys only one hint" {
  tab = open_muted("/")
  tab.key_down("h")
  for _ in 0..6 { tab.key_repeat("h") }
  expect text_of(tab, "#debt") == "You owe 1 coin"
}

test "Undo repeats while its keys are held, and the pencil doesn't" {
  tab = open_muted("/")
  for (bridge, toll) in [(5, 1), (1, 2), (0, 3)] { put(tab, bridge, toll) }
  for key in ["ctrl", "z"] { tab.key_down(key) }
  tab.key_repeat("z")
  for key in ["z", "ctrl"] { tab.key_up(key) }
  expect shown_tolls(tab) == [0, 0, 0, 0, 0, 1, 0]
  tab.key_down("p")
  for _ in 0..3 { tab.key_repeat("p") }
  expect tab.attribute("Pencil", "aria-pressed") == "true"
}

test "in a narrow window, the map covers no control that has the focus" {
  set_time_limit(120s)
  tab = open_muted("/?town={each("pennyford", "groatmere")}")
  tab.resize(each(360, 480), 740)
  press_all(tab, "h h right")
  tab.focus("Do the sums for me")
  coins = List.filled_by(tab.count(css(".gate")), index => "Toll {index + 1}")
  for control in (coins + ["Pencil", "Write it in"]).reversed() {
    tab.press("shift+tab")
    expect tab.is_focused(control)
    expect not tab.bounding_box(control).overlaps(tab.bounding_box(css(".river")))
  }
}
