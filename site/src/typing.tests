// What's typed is kept, unless the player cancels, replaces or mistypes it, or is told.
// typing_random.tests checks the same rules in random play.
import test_tabs { css, open_tab }
import ./playing {
  Interruption, capital, choose, dropped_move, heading, his_island, interrupt, is_gone, open_muted,
  press_all, put, put_all, shown_tolls, text_of, village, watch,
}
import ./samples { wearymouth_tolls }

with test_tabs

test "typing 12 doesn't take toll 1 from its bridge on the way" {
  tab = open_muted(village)
  put(tab, 5, 1)
  tab.click(css("#bridge-0"))
  tab.press("1")
  expect heading(tab) == "Another digit, or Enter for 1"
  tab.press("2")
  expect shown_tolls(tab)[..6] == [12, 0, 0, 0, 0, 1]
}

test "half a number is kept by Enter or by moving on, and dropped by a change of mind" {
  (keys, toll) = each(
    ("1 enter", 1),
    ("1 right", 1),
    ("1 tab", 1),
    ("1 p", 1),
    ("1 h", 1),
    ("1 escape", 9),
    ("1 backspace", 9),
    ("1 ctrl+z", 9),
    ("1 5", 9),
    ("0", 9),
  )
  tab = open_muted(village)
  tab.click(css("#bridge-0"))
  press_all(tab, "9 {keys}")
  expect shown_tolls(tab)[..2] == [toll, 0] and tab.count(css(".typed")) == 0
}

test "a half-typed toll or note outlasts any interruption" {
  set_time_limit(120s)
  (is_note, contents) = each((false, "toll 1, breaks the walk"), (true, "maybe 1"))
  tab = open_muted(village)
  if is_note { tab.click("Pencil") }
  tab.press_in(css("#bridge-0"), "1")
  interrupt(tab, Interruption.all[each(0..Interruption.all.size)])
  expect tab.name_of(css("#bridge-0")) == "Alder–Brine bridge, {contents}"
}

test "undoing Clear brings back a half-typed toll with the rest" {
  tab = open_muted(village)
  put(tab, 1, 12)
  tab.press_in(css("#bridge-0"), "1")
  for button in ["Clear", "Undo"] { tab.click(button) }
  expect shown_tolls(tab)[..2] == [1, 12]
}

test "a half-typed note is kept when a coin is clicked, as a step of its own" {
  tab = open_muted(village)
  for control in ["Pencil", "Alder–Brine bridge, blank"] { tab.click(control) }
  tab.press("1")
  tab.click("Toll 5")
  expect tab.is_visible("Alder–Brine bridge, maybe 1 or 5")
  tab.click("Undo")
  expect tab.is_visible("Alder–Brine bridge, maybe 1")
}

test "a coin replaces a half-typed toll, or a half-typed note of its own number, in one step" {
  tab = open_muted(village)
  tab.click("Alder–Brine bridge, blank")
  tab.press("1")
  tab.click("Toll 5")
  expect tab.is_visible("Alder–Brine bridge, toll 5")
  tab.click("Undo")
  expect text_of(tab, ".gate text") == "" and tab.is_disabled("Undo")

  for control in ["Pencil", "Alder–Brine bridge, blank"] { tab.click(control) }
  tab.press("1")
  tab.click("Toll 1")
  expect tab.is_visible("Alder–Brine bridge, maybe 1")
  tab.click("Undo")
  expect text_of(tab, ".gate text") == "" and tab.is_disabled("Undo")
}

test "two digits that make no toll are two notes, but no toll" {
  tab = open_muted(capital)
  for control in ["Pencil", "Alder–Brine bridge, blank"] { tab.click(control) }
  press_all(tab, "3 4 5")
  tab.click("Alder–Eel bridge, blank")
  press_all(tab, "3 1 2")
  for control in ["Pencil", "Brine–Coot bridge, blank"] { tab.click(control) }
  press_all(tab, "3 4")
  expect text_of(tab, "#bridge-0 text") == "3 4 5" and text_of(tab, "#bridge-1 text") == "3 12"
  expect text_of(tab, "#bridge-2 text") == "" and text_of(tab, "#count") == "0 of 30 placed"
}

test "Redo with nothing to redo leaves a half-typed number alone" {
  tab = open_muted(capital)
  tab.click("Alder–Brine bridge, blank")
  press_all(tab, "2 ctrl+shift+z 7")
  expect shown_tolls(tab)[0] == 27
}

test "Redo cancels a half-typed number, and a zero counts only as the second digit of a toll" {
  tab = open_muted(capital)
  put(tab, 1, 9)
  for control in ["Undo", "Alder–Brine bridge, blank"] { tab.click(control) }
  press_all(tab, "2 ctrl+shift+z 7")
  expect tab.is_visible("Alder–Eel bridge, toll 9") and tab.is_visible("Alder–Brine bridge, toll 7")

  for control in ["Pencil", "Brine–Coot bridge, blank"] { tab.click(control) }
  press_all(tab, "0 3 0 4 0")
  expect tab.is_visible("Brine–Coot bridge, maybe 4 or 30")
  expect heading(tab) == "Notes for Brine–Coot"
}

test "a window says so when another's toll costs it a half-typed one" {
  (first, second) = (open_muted(village), open_tab(village))
  first.click("Alder–Brine bridge, blank")
  first.press("1")
  put(second, 3, 5)
  expect text_of(first, ".gate text") == "5" and text_of(second, ".gate text") == "5"
  expect first.is_visible(dropped_move) and second.count(css(".toast")) == 0
}

test "a half-typed number outlasts another window's hint, and its work in another town" {
  (first, second) = (open_muted(village), open_tab(village))
  first.click("Alder–Brine bridge, blank")
  first.press("1")
  second.click("Buy a hint for 1 coin")
  choose(second, "Pennyford")
  put(second, 5, 1)
  expect heading(first) == "Another digit, or Enter for 1"
  expect text_of(first, "#debt") == "You owe 1 coin"
  first.press("3")
  expect shown_tolls(first)[0] == 13 and second.is_visible("Dock–Eel bridge, toll 1")
  expect first.count(css(".toast")) == 0 and second.count(css(".toast")) == 0
}

test "Enter after a toll or a note doesn't press the button that was last clicked" {
  tab = open_muted(village)
  put(tab, 0, 12)
  tab.click("Alder–Dock bridge, blank")
  tab.press("9")
  tab.click("Undo")
  press_all(tab, "1 3 enter")
  expect shown_tolls(tab)[..2] == [12, 13]

  for control in ["Clear", "Alder–Brine bridge, blank", "Pencil"] { tab.click(control) }
  press_all(tab, "1 enter 5 enter 6")
  expect text_of(tab, ".notes") == "1 5 6" and tab.attribute("Pencil", "aria-pressed") == "true"
  press_all(tab, "tab tab enter")
  expect tab.is_focused("Undo") and text_of(tab, ".notes") == "1 5"
}

test "Enter after the toll that solves the town leaves the replay playing, even if it's held" {
  tab = open_muted("/")
  put_all(tab, [3, 2, 7, 4, 6, 1])
  tab.click("Eel–Fen bridge, blank")
  tab.press("5")
  tab.key_down("enter")
  expect tab.is_visible("Pause")
  tab.key_repeat("enter")
  tab.key_up("enter")
  expect tab.is_visible("Pause")
  tab.press("enter")
  expect tab.is_visible("Play")
}

test "a button that named no price buys no hint, though a half-typed toll ends the old one" {
  (presses, button) = each((1, "Tell me more"), (2, "Write it in"))
  tab = open_muted(village)
  for _ in 0..presses { tab.click(css("#ask")) }
  tab.click(css("#bridge-0"))
  tab.press("1")
  tab.click(button)
  expect text_of(tab, "#debt") == "You owe 1 coin" and tab.is_visible("Buy a hint for 2 coins")
  expect shown_tolls(tab)[0] == 1 and text_of(tab, "#count") == "1 of 13 placed"
}

test "asking for a new hint doesn't rub out the toll that was just typed" {
  tab = open_muted(village)
  put(tab, 0, 1)
  for button in ["Buy a hint for 1 coin", "Tell me more", "Rub it out"] { tab.click(button) }
  tab.click(css("#bridge-0"))
  tab.press("1")
  tab.click("Buy a hint for 2 coins")
  expect shown_tolls(tab)[0] == 1
  expect tab.is_visible("Rub it out") and text_of(tab, "#debt") == "You owe 1 coin"
}

test "no hint is sold if the half-typed toll solves the town" {
  tab = open_muted(village)
  put_all(tab, [13, 12, 6, 5, 7, 0, 8, 9, 11, 4, 2, 10, 3])
  tab.click(css("#bridge-5"))
  tab.press("1")
  tab.click("Buy a hint for 1 coin")
  expect text_of(tab, "#speech").ends_with("Have a star, you miser.")
}

// A press first writes the half-typed toll, which can end a hint or bring one back.
test "the troll's button does nothing that it didn't offer, whatever is half typed" {
  set_time_limit(120s)
  tab = open_muted(village)
  (wrong_bridge, right_bridge) = (0, 5)
  first_try = each(wrong_bridge, right_bridge)
  put(tab, first_try, 1)
  for _ in 0..each(0..=2) { tab.click(css("#ask")) }
  if each(false, true) { tab.click("Undo") }
  bridge = each(wrong_bridge, right_bridge)
  tab.click(css("#bridge-{bridge}"))
  tab.press("1")

  (offered, debt) = (text_of(tab, "#ask"), text_of(tab, "#debt"))
  tab.click(offered)
  if not offered.starts_with("Buy") { expect text_of(tab, "#debt") == debt }
  if offered != "Rub it out" { expect shown_tolls(tab)[bridge] == 1 }
  if offered != "Write it in" { expect shown_tolls(tab).all(toll => toll <= 1) }
}

test "a half-typed toll is written before the peddler sets out on a trial walk" {
  tab = open_muted("/?town=wearymouth", frame_rate: 10)
  tab.press_in(css("#bridge-11"), "1")
  if each(false, true) { tab.press("w") } else { tab.click("Walk it") }
  expect watch(tab) == "Gull Heron" and shown_tolls(tab)[11] == 1
}

test "a half-typed toll or note that would leave him no bridge keeps him home, and stays half typed" {
  (is_note, bridge) = each((false, 0), (true, 11))
  tab = open_muted("/?town=wearymouth", frame_rate: 10)
  put(tab, 11, 1)
  if is_note { tab.click("Pencil") }
  tab.press_in(css("#bridge-{bridge}"), "1")
  tab.press("w")
  expect tab.is_disabled("Walk it") and is_gone(tab) and text_of(tab, ".typed") == "1_"
}

test "a half-typed toll that solves the town starts the replay, and not a trial walk" {
  tab = open_muted("/?town=wearymouth", frame_rate: 10)
  put_all(tab, wearymouth_tolls.map(toll => if toll == 1 { 0 } else { toll }))
  tab.press_in(css("#bridge-11"), "1")
  tab.press("w")
  expect tab.is_visible("The ledger balances!") and his_island(tab) == "Gull"
}
