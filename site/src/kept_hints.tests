// A town keeps each hint that's bought there until it's solved, and shows it whenever it applies.
// kept_hints_random.tests checks the same rule in random play.
import test_tabs { BrowserTab, css, open_tab }
import ./playing {
  Interruption, alder_brine, alder_eel, coot_fen, dock_eel, eel_fen, erase, interrupt, open_muted,
  open_saved, pennyford_tolls, put, put_all, shown_tolls, text_of, village,
}

with test_tabs

const look_at_dock = "Look at Dock. It has only one blank bridge."
const look_at_coot = "Look at Coot. It has only one blank bridge."
const look_at_both = "Look at Alder and Brine. Which toll could be in both of their ledgers?"

fn offer_and_debt(tab: BrowserTab) -> (Text, Text) { (text_of(tab, "#ask"), text_of(tab, "#debt")) }

fn booth(tab: BrowserTab) -> Text { text_of(tab, "#speech, #ask, #debt, .hinted") }

test "a hint outlasts any interruption, as far as it had been told" {
  set_time_limit(120s)
  tab = open_muted(village)
  put(tab, each(0, 5), 1)
  presses = each(1, 2)
  for _ in 0..presses { tab.click(css("#ask")) }
  told = booth(tab)
  interrupt(tab, Interruption.all[each(0..Interruption.all.size)])
  expect booth(tab) == told and tab.is_visible("Tell me more") == (presses == 1)
}

test "a hint shows in every tab, and outlasts a note that's made in one" {
  (first, second) = (open_muted(village), open_tab(village))
  first.click("Buy a hint for 1 coin")
  told = booth(first)
  second.click("Pencil")
  put(second, 0, 9)
  expect booth(first) == told and booth(second) == told
}

test "a hint stays behind in its own town, though the next one's sheet is just as blank" {
  tab = open_muted("/")
  tab.click("Buy a hint for 1 coin")
  expect tab.is_visible("Tell me more")
  tab.click("Towns")
  tab.click("Hamlet 2, Grumblewick")
  expect tab.is_visible("Buy a hint for 1 coin") and tab.count(css(".hinted")) == 0
}

test "a hint goes when its bridge is filled, and Undo brings it back for free" {
  tab = open_muted("/")
  tab.click("Buy a hint for 1 coin")
  put(tab, 5, 1)
  expect not tab.is_visible("Tell me more")
  tab.click("Undo")
  expect tab.is_visible("Tell me more") and text_of(tab, "#debt") == "You owe 1 coin"
}

test "a hint about a wrong toll outlasts another move and a reload" {
  tab = open_muted("/")
  put(tab, alder_brine, 2)
  for button in ["Buy a hint for 1 coin", "Tell me more"] { tab.click(button) }
  put(tab, dock_eel, 1)
  tab.reload()
  expect offer_and_debt(tab) == ("Rub it out", "You owe 1 coin")
  tab.click("Rub it out")
  expect shown_tolls(tab) == [0, 0, 0, 0, 0, 1, 0] and tab.is_visible("Buy a hint for 2 coins")
}

test "a hint about a blank bridge outlasts a toll elsewhere, and comes back with Undo" {
  tab = open_muted("/")
  tab.click("Buy a hint for 1 coin")
  put(tab, coot_fen, 6)
  expect tab.is_visible(look_at_dock) and text_of(tab, ".hinted .name") == "Dock"
  for button in ["Tell me more", "Write it in"] { tab.click(button) }
  expect shown_tolls(tab) == [0, 0, 0, 0, 6, 1, 0] and text_of(tab, "#debt") == "You owe 1 coin"
  tab.click("Undo")
  expect tab.is_visible("Write it in")
}

test "a hint goes with the toll that it reasons from, and comes back with it" {
  tab = open_muted("/")
  put(tab, coot_fen, 6)
  tab.click("Buy a hint for 1 coin")
  expect tab.is_visible(look_at_coot)
  erase(tab, coot_fen)
  expect not tab.is_visible(look_at_coot) and tab.count(css(".hinted")) == 0
  expect tab.is_visible("Buy a hint for 2 coins")
  put(tab, coot_fen, 6)
  expect tab.is_visible(look_at_coot) and offer_and_debt(tab) == ("Tell me more", "You owe 1 coin")
}

test "a hint waits behind a red mark, a wrong toll that spoils it, and a later hint" {
  tab = open_muted("/")
  put(tab, dock_eel, 1)
  tab.click("Buy a hint for 1 coin")
  expect tab.is_visible(look_at_both)
  put(tab, eel_fen, 4)
  put(tab, alder_eel, 5)
  expect text_of(tab, "#speech").starts_with("Alder took 5, but your tolls there come to 5")
  expect tab.count(css(".hinted")) == 0
  erase(tab, alder_eel)
  for button in ["Buy a hint for 2 coins", "Tell me more", "Rub it out"] { tab.click(button) }
  expect shown_tolls(tab) == [0, 0, 0, 0, 0, 1, 0]
  expect tab.is_visible(look_at_both) and offer_and_debt(tab) == ("Tell me more", "You owe 3 coins")
}

test "solving a town ends its hints, and not its debt" {
  tab = open_muted("/")
  tab.click("Buy a hint for 1 coin")
  expect tab.is_visible(look_at_dock)
  put_all(tab, pennyford_tolls)
  tab.click("Solve it again")
  expect shown_tolls(tab) == [0, 0, 0, 0, 0, 0, 0]
  expect not tab.is_visible(look_at_dock) and tab.count(css(".hinted")) == 0
  expect offer_and_debt(tab) == ("Buy a hint for 2 coins", "You owe 1 coin")
}

test "a subtraction holds beside a wrong toll that it doesn't use" {
  tab = open_muted("/")
  tab.click("Buy a hint for 1 coin")
  put(tab, alder_brine, 2)
  expect tab.is_visible(look_at_dock) and tab.count(css(".wrong")) == 0
}

// Earlier releases kept one hint, as the tolls that it was bought for.
fn saved_with_one_hint(tolls: Str, bought_for: Str) -> Text {
  purchase = "\{\"tolls\":{bought_for},\"is_explained\":true}"
  "\{\"towns\":\{\"Pennyford\":\{\"tolls\":{tolls},\"hints_bought\":1,\"purchase\":{purchase}}}}"
}

test "a hint that an earlier release saved is kept, beside those that are bought later" {
  (bridge, toll, button) = each((alder_brine, 2, "Rub it out"), (coot_fen, 6, "Write it in"))
  bought_for = List.filled_by(7, other => if other == bridge { "{toll}" } else { "null" }).join(",")
  tab = open_saved(saved_with_one_hint("[]", "[{bought_for}]"))
  tab.click("Buy a hint for 2 coins")
  put(tab, dock_eel, 1)
  put(tab, bridge, toll)
  tab.reload()
  expect offer_and_debt(tab) == (button, "You owe 3 coins")
}

test "a hint that an earlier release saved shows on opening, though a later toll had ended it" {
  tab = open_saved(
    saved_with_one_hint("[2,null,null,null,null,1,null]", "[2,null,null,null,null,null,null]")
  )
  expect offer_and_debt(tab) == ("Rub it out", "You owe 1 coin")
}

test "a hint that an earlier release left in a solved town has ended" {
  tab = open_saved(saved_with_one_hint("[3,2,7,4,6,1,5]", "[null,null,null,null,null,null,null]"))
  tab.click("Solve it again")
  expect offer_and_debt(tab) == ("Buy a hint for 2 coins", "You owe 1 coin")
}

test "a saved hint that's false, or isn't about this town, never shows" {
  hint = each(
    `{"mistake":[0,3]}`,
    `{"mistake":[70,2]}`,
    `{"step":{"bridge":5,"toll":2,"reason":"only_match"}}`,
    `{"step":{"bridge":-1,"toll":1,"reason":"only_match"}}`,
    `{"step":{"bridge":5,"toll":1,"reason":{"last_bridge":4}}}`,
    `{"step":{"bridge":5,"toll":1,"reason":{"only_way":70}}}`,
  )
  record = "\{\"tolls\":[3],\"hints_bought\":1,\"hints\":[\{\"hint\":{hint}}]}"
  tab = open_saved("\{\"towns\":\{\"Pennyford\":{record}}}")
  expect offer_and_debt(tab) == ("Buy a hint for 2 coins", "You owe 1 coin")
}
