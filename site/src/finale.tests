import test_tabs { BrowserTab, css, wait }
import ./playing { open_muted, pennyford_tolls, put_all, shown_tolls, text_of }

with test_tabs

fn solve_pennyford() -> BrowserTab {
  tab = open_muted("/")
  tab.set_frame_rate(10)
  put_all(tab, pennyford_tolls)
  tab
}

fn figures(tab: BrowserTab) -> List<Text> { tab.texts(css(".figures dd")) }

test "a solved town replays the walk, until he's ruined at the finish" {
  tab = solve_pennyford()
  expect figures(tab) == ["0", "0", "28"] and tab.count(css("#walker .jaunty")) == 1
  wait(20s)
  expect figures(tab) == ["7", "28", "0"] and tab.count(css("#walker .ruined")) == 1
  expect tab.attribute(css("#walker"), "transform") == "translate(260.0 84.0)"
  expect shown_tolls(tab) == pennyford_tolls
    and text_of(tab, "#lament") == "“The barrel is rented.”"
  tab.click("Replay")
  expect figures(tab) == ["0", "0", "28"] and tab.is_visible("Pause")
}

test "the slider pauses the walk after any toll" {
  tab = solve_pennyford()
  tab.type("Bridges crossed", "4")
  wait(5s)
  expect figures(tab) == ["4", "10", "18"] and tab.count(css(".pile")) == 4
  expect (tab.attribute(css(".pile:last-child .gold"), "d") else "").ends_with("v-44.0")
  expect shown_tolls(tab) == [3, 2, 0, 4, 0, 1, 0]
  expect tab.attribute(css("#walker"), "transform") == "translate(260.0 260.0)"
  tab.click("Play")
  wait(2s)
  expect figures(tab) == ["5", "15", "13"]
}

test "a full sheet that's wrong starts no replay" {
  tab = open_muted("/")
  put_all(tab, [2, 3, 7, 4, 6, 1, 5])
  expect tab.count(css("#walker")) == 0 and not tab.is_visible("The ledger balances!")
}

test "a stray click or key doesn't spoil a solved town" {
  tab = solve_pennyford()
  tab.click(css("#bridge-2"))
  tab.press("5")
  tab.press("backspace")
  expect tab.is_visible("The ledger balances!") and tab.count(css(".gate[aria-pressed=true]")) == 0
}

test "leaving in the middle of the walk stops it, and coming back starts it afresh" {
  tab = solve_pennyford()
  wait(8s)
  tab.click("Next town")
  expect text_of(tab, "#place") == "Grumblewick · Hamlet 2" and tab.count(css("#walker")) == 0
  tab.click("Towns")
  tab.click("Hamlet 1, Pennyford, solved with no hints")
  expect figures(tab) == ["0", "0", "28"]
}

test "solving a town again keeps its star" {
  tab = solve_pennyford()
  tab.click("Solve it again")
  expect text_of(tab, "#count") == "0 of 7 placed"
  tab.click("Buy a hint for 1 coin")
  put_all(tab, pennyford_tolls)
  expect text_of(tab, "#speech")
    == "That’s just how it went. 28 coins in one afternoon! And you owe me 1 coin for 1 hint."
  tab.click("Towns")
  expect tab.is_visible("Hamlet 1, Pennyford, solved with no hints")
}

test "the replay waits to be asked if the person prefers less motion" {
  tab = open_muted("/")
  tab.set_reduced_motion(true)
  put_all(tab, pennyford_tolls)
  wait(5s)
  expect figures(tab) == ["0", "0", "28"] and tab.is_visible("Play")
}

test "the end of a long walk doesn't carry over to a smaller town that's solved" {
  tab = solve_pennyford()
  tab.visit("/?town=farthingmarsh")
  for _ in 0..13 * 3 { tab.press("h") }
  tab.type("Bridges crossed", "13")
  tab.click("Towns")
  tab.click("Hamlet 1, Pennyford, solved with no hints")
  expect figures(tab) == ["0", "0", "28"] and tab.is_visible("Pause")
}

test "random steps don't break the page, before or after it's solved" {
  set_time_limit(120s)
  tab = open_muted("/")
  tab.set_frame_rate(4)
  put_all(tab, pennyford_tolls[..each(0, 6, 7)])
  tab.run_random_steps(80)
}

test "a coin that's in hand is dropped when Undo brings back a solved town" {
  tab = solve_pennyford()
  tab.click("Solve it again")
  tab.click("Toll 1")
  tab.click("Undo")
  tab.click(css("#bridge-2"))
  expect tab.is_visible("The ledger balances!")
}
