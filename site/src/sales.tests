// What the troll's hints cost, in coins and in stars.
import test_tabs
import ./playing { choose, open_muted, pennyford_tolls, put, put_all, text_of }

with test_tabs

test "the troll's last bill adds up the rising prices" {
  tab = open_muted("/")
  for _ in 0..7 * 3 { tab.press("h") }
  expect text_of(tab, "#speech").ends_with("And you owe me 28 coins for 7 hints.")
}

test "a town earns a star only if it's solved with no hints" {
  (buys_hint, label) = each((false, "solved with no hints"), (true, "solved"))
  tab = open_muted("/")
  if buys_hint { tab.click("Buy a hint for 1 coin") }
  put_all(tab, pennyford_tolls)
  tab.click("Towns")
  expect tab.is_visible("Hamlet 1, Pennyford, {label}")
  expect text_of(tab, "#tally").starts_with("1 of 84 solved.")
}

test "clearing a town doesn't clear its debt, and having the sums done costs no star" {
  (help, label) =
    each(("Buy a hint for 1 coin", "solved"), ("Do the sums for me", "solved with no hints"))
  tab = open_muted("/")
  tab.click(help)
  put(tab, 0, 3)
  tab.click("Clear")
  put_all(tab, pennyford_tolls)
  tab.click("Towns")
  expect tab.is_visible("Hamlet 1, Pennyford, {label}")
}

test "solving a town again without a hint earns no star, and leaves its debt" {
  tab = open_muted("/")
  tab.click("Buy a hint for 1 coin")
  put_all(tab, pennyford_tolls)
  tab.click("Solve it again")
  expect text_of(tab, "#debt") == "You owe 1 coin"
  put_all(tab, pennyford_tolls)
  for _ in 0..2 {
    expect text_of(tab, "#speech").ends_with("And you owe me 1 coin for 1 hint.")
    tab.click("Towns")
    expect tab.is_visible("Hamlet 1, Pennyford, solved")
    tab.reload()
  }
}

test "solving a town again keeps its star" {
  tab = open_muted("/", frame_rate: 10)
  put_all(tab, pennyford_tolls)
  tab.click("Solve it again")
  expect text_of(tab, "#count") == "0 of 7 placed"
  tab.click("Buy a hint for 1 coin")
  put_all(tab, pennyford_tolls)
  expect text_of(tab, "#speech")
    == "That’s just how it went. 28 coins in one afternoon! And you owe me 1 coin for 1 hint."
  tab.click("Towns")
  expect tab.is_visible("Hamlet 1, Pennyford, solved with no hints")
}

test "a warning about the star shows just while a town has no star and no debt" {
  warning = "A hint costs this town’s star."
  tab = open_muted("/")
  put(tab, 0, 3)
  expect tab.is_visible(warning)
  if each(false, true) {
    tab.click("Buy a hint for 1 coin")
    expect not tab.is_visible(warning)
  }

  put_all(tab, pennyford_tolls)
  tab.click("Solve it again")
  expect not tab.is_visible(warning)
  choose(tab, "Grumblewick")
  expect tab.is_visible(warning)
}
