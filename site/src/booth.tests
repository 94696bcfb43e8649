import test_tabs { open_tab }
import ./playing { pennyford_tolls, put, put_all, text_of }

with test_tabs

test "the troll sets the puzzle, and says when it's solved" {
  tab = open_tab("/")
  expect text_of(tab, "#speech").starts_with("A peddler walked from Dock to Brine, ")
  expect text_of(tab, "#speech").contains("up to 7.")
  put_all(tab, pennyford_tolls[..6])
  expect text_of(tab, "#speech").starts_with("Just 1 bridge to go.")
  put(tab, 6, 5)
  expect tab.is_visible("The ledger balances!")
}

test "the troll names the rule that's broken" {
  (tolls, words) = each(
    ([1, 0, 0], "He set out from Dock, so toll 1 goes on a bridge there."),
    ([0, 7, 0], "He ended up on Brine, so toll 7 goes on a bridge there."),
    ([0, 2, 3], "Tolls 2 and 3 don’t meet at an island."),
    ([6, 0, 7], "You have him stepping on and off toll 7’s bridge at the same end."),
    ([4, 2, 0], "Alder took 5, but your tolls there come to 6."),
    ([5, 0, 0], "Alder took 5, but your tolls there come to 5, with 1 bridge still blank."),
  )
  tab = open_tab("/")
  put_all(tab, tolls)
  expect text_of(tab, "#speech").starts_with(words)
}
