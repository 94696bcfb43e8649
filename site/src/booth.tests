// What the troll says, and how he tells a hint.
import test_tabs { css }
import ./playing { capital, open_muted, pennyford_tolls, put, put_all, shown_tolls, text_of }

with test_tabs

test "the troll sets the puzzle, and says when it's solved" {
  tab = open_muted("/")
  expect text_of(tab, "#speech").starts_with("A peddler walked from Dock to Brine, ")
  expect text_of(tab, "#speech").contains("up to 7.")
  put_all(tab, pennyford_tolls[..6])
  expect text_of(tab, "#speech").starts_with("Just 1 bridge to go.")
  put(tab, 6, 5)
  expect tab.is_visible("The ledger balances!")
}

test "the troll names the rule that's broken" {
  (tolls, words) = each(
    ([1, 0, 0], "He set out from Dock, so toll 1 goes on a bridge there."),
    ([0, 7, 0], "He ended up on Brine, so toll 7 goes on a bridge there."),
    ([0, 2, 3], "Tolls 2 and 3 don’t meet at an island."),
    ([6, 0, 7], "You have him stepping on and off toll 7’s bridge at the same end."),
    ([4, 2, 0], "Alder took 5, but your tolls there come to 6."),
    ([5, 0, 0], "Alder took 5, but your tolls there come to 5, with 1 bridge still blank."),
  )
  tab = open_muted("/")
  put_all(tab, tolls)
  expect text_of(tab, "#speech").starts_with(words)
}

test "a hint points, then explains, and only then writes" {
  tab = open_muted("/")
  put(tab, 5, 1)
  tab.click("Buy a hint for 1 coin")
  expect tab.is_visible("Look at Alder and Brine. Which toll could be in both of their ledgers?")
  expect tab.texts(css(".hinted .name")) == ["Alder", "Brine"]
    and tab.count(css(".gate.hinted")) == 0
  tab.click("Tell me more")
  expect text_of(tab, "#speech").contains("Its 14 can only be (3+4) + 7.")
  expect tab.name_of(css(".gate.hinted")) == "Alder–Brine bridge, blank"
  tab.click("Write it in")
  expect shown_tolls(tab) == [3, 0, 0, 0, 0, 1, 0] and tab.count(css(".hinted")) == 0
  tab.click("Buy a hint for 2 coins")
  expect text_of(tab, "#debt") == "You owe 3 coins"
}

test "a hint finds a wrong toll that breaks no rule yet" {
  tab = open_muted("/")
  put_all(tab, [2, 0, 7])
  tab.click("Buy a hint for 1 coin")
  tab.click("Tell me more")
  tab.click("Rub it out")
  expect shown_tolls(tab) == [0, 0, 7, 0, 0, 0, 0]
}

test "a hint about a toll that an island needs lights that island, and not its neighbor" {
  tab = open_muted(capital)
  tab.click("Buy a hint for 1 coin")
  expect tab.is_visible("Look at Kiln. It needs a toll that only one of its neighbors can take.")
  expect tab.texts(css(".hinted .name")) == ["Kiln"]
  tab.click("Tell me more")
  expect tab.name_of(css(".gate.hinted")) == "Gull–Kiln bridge, blank"
}
