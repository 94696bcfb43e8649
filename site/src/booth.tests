// What the troll says, and how he tells a hint.
import test_tabs { css }
import ./playing {
  capital, open_muted, pennyford_tolls, put, put_all, shown_tolls, text_of, village,
}

with test_tabs

test "the troll sets the puzzle, and says when it's solved" {
  tab = open_muted("/")
  expect text_of(tab, "#speech").starts_with("A peddler walked from Dock to Brine, ")
  expect text_of(tab, "#speech").contains("up to 7.")
  put_all(tab, pennyford_tolls[..6])
  expect text_of(tab, "#speech").starts_with("Just 1 bridge to go.")
  put(tab, 6, 5)
  expect tab.is_visible("The ledger balances!")
}

test "the troll names the rule that's broken" {
  (tolls, words) = each(
    ([1, 0, 0], "He set out from Dock, so toll 1 goes on a bridge there."),
    ([0, 7, 0], "He ended up on Brine, so toll 7 goes on a bridge there."),
    ([0, 2, 3], "Tolls 2 and 3 don’t meet at an island."),
    ([6, 0, 7], "You have him stepping on and off toll 7’s bridge at the same end."),
    ([4, 2, 0], "Alder took 5, but your tolls there come to 6."),
    ([5, 0, 0], "Alder took 5, but your tolls there come to 5, with 1 bridge still blank."),
  )
  tab = open_muted("/")
  put_all(tab, tolls)
  expect text_of(tab, "#speech").starts_with(words)
}

test "a hint points, then explains, and only then writes" {
  tab = open_muted("/")
  put(tab, 5, 1)
  tab.click("Buy a hint for 1 coin")
  expect tab.is_visible("Look at Alder and Brine. Which toll could be in both of their ledgers?")
  expect tab.texts(css(".hinted .name")) == ["Alder", "Brine"]
    and tab.count(css(".gate.hinted")) == 0
  tab.click("Tell me more")
  expect text_of(tab, "#speech").contains("Its 14 can only be (3+4) + 7.")
  expect tab.name_of(css(".gate.hinted")) == "Alder–Brine bridge, blank"
  tab.click("Write it in")
  expect shown_tolls(tab) == [3, 0, 0, 0, 0, 1, 0] and tab.count(css(".hinted")) == 0
  tab.click("Buy a hint for 2 coins")
  expect text_of(tab, "#debt") == "You owe 3 coins"
}

test "a hint finds a wrong toll that breaks no rule yet" {
  tab = open_muted("/")
  put_all(tab, [2, 0, 7])
  tab.click("Buy a hint for 1 coin")
  tab.click("Tell me more")
  tab.click("Rub it out")
  expect shown_tolls(tab) == [0, 0, 7, 0, 0, 0, 0]
}

test "a button that named no price buys no hint, though a half-typed toll ends the old one" {
  (presses, button) = each((1, "Tell me more"), (2, "Write it in"))
  tab = open_muted(village)
  for _ in 0..presses { tab.click(css("#ask")) }
  tab.click(css("#bridge-0"))
  tab.press("1")
  tab.click(button)
  expect text_of(tab, "#debt") == "You owe 1 coin" and tab.is_visible("Buy a hint for 2 coins")
  expect shown_tolls(tab)[0] == 1 and text_of(tab, "#count") == "1 of 13 placed"
}

test "a hint about a toll that an island needs lights that island, and not its neighbor" {
  tab = open_muted(capital)
  tab.click("Buy a hint for 1 coin")
  expect tab.is_visible("Look at Kiln. It needs a toll that only one of its neighbors can take.")
  expect tab.texts(css(".hinted .name")) == ["Kiln"]
  tab.click("Tell me more")
  expect tab.name_of(css(".gate.hinted")) == "Gull–Kiln bridge, blank"
}

test "asking for a new hint doesn't rub out the toll that was just typed" {
  tab = open_muted(village)
  put(tab, 0, 1)
  for button in ["Buy a hint for 1 coin", "Tell me more", "Rub it out"] { tab.click(button) }
  tab.click(css("#bridge-0"))
  tab.press("1")
  tab.click("Buy a hint for 2 coins")
  expect shown_tolls(tab)[0] == 1
  expect tab.is_visible("Rub it out") and text_of(tab, "#debt") == "You owe 1 coin"
}

// A press first writes the half-typed toll, which can end a hint or bring one back.
test "the troll's button does nothing that it didn't offer, whatever is half typed" {
  set_time_limit(120s)
  tab = open_muted(village)
  (wrong_bridge, right_bridge) = (0, 5)
  first_try = each(wrong_bridge, right_bridge)
  put(tab, first_try, 1)
  for _ in 0..each(0..=2) { tab.click(css("#ask")) }
  if each(false, true) { tab.click("Undo") }
  bridge = each(wrong_bridge, right_bridge)
  tab.click(css("#bridge-{bridge}"))
  tab.press("1")

  (offered, debt) = (text_of(tab, "#ask"), text_of(tab, "#debt"))
  tab.click(offered)
  if not offered.starts_with("Buy") { expect text_of(tab, "#debt") == debt }
  if offered != "Rub it out" { expect shown_tolls(tab)[bridge] == 1 }
  if offered != "Write it in" { expect shown_tolls(tab).all(toll => toll <= 1) }
}

// The words here are short enough that the button stays under the pointer.
test "a double click on Write it in doesn't buy the next hint" {
  tab = open_muted("/")
  for button in ["Buy a hint for 1 coin", "Tell me more"] { tab.click(button) }
  tab.double_click("Write it in")
  expect shown_tolls(tab)[5] == 1 and text_of(tab, "#debt") == "You owe 1 coin"
}

fn coins_in(words: Str) -> Int { words.split(' ').list().sum(word => word.to_int() else 0) }

// Where the second click lands depends on the length of the troll's words, so this tries each hint.
test "a double click costs just the price that showed when it began" {
  set_time_limit(120s)
  tab = open_muted("/")
  put_all(tab, [2, 1])
  stage = each(0..=2)
  while text_of(tab, "#count") != "6 of 7 placed" {
    for _ in 0..stage { tab.press("h") }
    (price, debt) = (coins_in(text_of(tab, "#ask")), coins_in(text_of(tab, "#debt")))
    tab.double_click(css("#ask"))
    expect coins_in(text_of(tab, "#debt")) == debt + price
    while not text_of(tab, "#ask").starts_with("Buy") { tab.press("h") }
  }
}

test "no hint is sold if the half-typed toll solves the town" {
  tab = open_muted(village)
  put_all(tab, [13, 12, 6, 5, 7, 0, 8, 9, 11, 4, 2, 10, 3])
  tab.click(css("#bridge-5"))
  tab.press("1")
  tab.click("Buy a hint for 1 coin")
  expect text_of(tab, "#speech").ends_with("Have a star, you miser.")
}
