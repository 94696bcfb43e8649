// What can't be read of a save costs as little as it can, and the page says so.
import test_tabs { BrowserTab, css }
import ./playing { choose, open_saved, put, shown_tolls }

with test_tabs

const one_damaged = `{"towns":{"Pennyford":{"tolls":[3,2,7,4,6,1,5],"was_solved":true,`
  + `"has_star":true},"Grumblewick":{"tolls":"x"}}}`

const all_lost = "Your saved work couldn’t be read. Playing on will replace it."

fn lost(names: Str) -> Text {
  "Your saved work in {names} couldn’t be read, so you start afresh there."
}

fn expect_pennyford_starred(tab: BrowserTab) {
  tab.click("Towns")
  expect tab.is_visible("Hamlet 1, Pennyford, solved with no hints")
  tab.click("Close")
}

test "a damaged record costs only its own town, which is named" {
  tab = open_saved(one_damaged)
  expect tab.is_visible("The ledger balances!") and tab.is_visible(lost("Grumblewick"))
  expect_pennyford_starred(tab)
  choose(tab, "Grumblewick")
  expect shown_tolls(tab) == [0, 0, 0, 0, 0, 0, 0] and tab.is_visible(lost("Grumblewick"))
  for control in ["Coot–Eel bridge, blank", "Toll 1"] { tab.click(control) }
  tab.reload()
  expect tab.name_of(css(".gate:has(.toll)")).starts_with("Coot–Eel bridge, toll 1")
  expect not tab.is_visible(lost("Grumblewick"))
  expect_pennyford_starred(tab)
}

test "a save that can't be read at all is reported before a move replaces it" {
  cut_off = "{one_damaged.cut_text("lewick").0}"
  tab = open_saved(cut_off)
  expect tab.is_visible(all_lost) and tab.stored(:unsent, "progress") == cut_off
  put(tab, 0, 3)
  tab.reload()
  expect shown_tolls(tab)[0] == 3 and not tab.is_visible(all_lost)
}
