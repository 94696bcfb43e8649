import test_tabs { css }
import ./playing { open_muted, pennyford_tolls, put, put_all, shown_tolls, text_of }

with test_tabs

test "each town keeps its own work, and has its own address" {
  tab = open_muted("/?town=pinchbury")
  expect text_of(tab, "#place") == "Pinchbury · Capital 12" and tab.count(css(".gate")) == 30
  put(tab, 29, 30)
  tab.click("Buy a hint for 1 coin")
  tab.click("Toll 29")
  tab.click("Towns")
  tab.click("Hamlet 2, Grumblewick")
  expect tab.address() == "/?town=grumblewick"
  tab.click(css("#bridge-0"))
  expect shown_tolls(tab) == [0, 0, 0, 0, 0, 0, 0] and tab.is_disabled("Undo")
  expect tab.is_visible("Buy a hint for 1 coin")
  tab.click("Towns")
  tab.click("Capital 12, Pinchbury, begun")
  expect shown_tolls(tab)[29] == 30
}

test "an address that names no town opens the last one played" {
  tab = open_muted("/")
  tab.click("Towns")
  tab.click("Village 1, Farthingmarsh")
  tab.visit(each("/", "/?town=atlantis"))
  expect text_of(tab, "#place") == "Farthingmarsh · Village 1"
}

test "a town earns a star only if it's solved with no hints" {
  (buys_hint, label) = each((false, "solved with no hints"), (true, "solved"))
  tab = open_muted("/")
  if buys_hint { tab.click("Buy a hint for 1 coin") }
  put_all(tab, pennyford_tolls)
  tab.click("Towns")
  expect tab.is_visible("Hamlet 1, Pennyford, {label}")
  expect text_of(tab, "#tally").starts_with("1 of 60 solved.")
}
