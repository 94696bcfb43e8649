// What can't be read of a save costs as little as it can, and the page says so.
import test_tabs { BrowserTab, TabStorageArea, css }
import ./playing { choose, open_saved, put, shown_tolls, text_of }

with test_tabs

const one_damaged = `{"towns":{"Pennyford":{"tolls":[3,2,7,4,6,1,5],"was_solved":true,`
  + `"has_star":true},"Grumblewick":{"tolls":"x"}}}`

const all_lost = "Your saved work couldn’t be read. Playing on will replace it."

fn lost(names: Str) -> Text {
  "Your saved work in {names} couldn’t be read, so you start afresh there."
}

fn expect_pennyford_starred(tab: BrowserTab) {
  tab.click("Towns")
  expect tab.is_visible("Hamlet 1, Pennyford, solved with no hints")
  tab.click("Close")
}

test "a damaged record costs only its own town, which is named" {
  tab = open_saved(one_damaged)
  expect tab.is_visible("The ledger balances!") and tab.is_visible(lost("Grumblewick"))
  expect_pennyford_starred(tab)
  choose(tab, "Grumblewick")
  expect shown_tolls(tab) == [0, 0, 0, 0, 0, 0, 0] and tab.is_visible(lost("Grumblewick"))
  for control in ["Coot–Eel bridge, blank", "Toll 1"] { tab.click(control) }
  tab.reload()
  expect tab.name_of(css(".gate:has(.toll)")).starts_with("Coot–Eel bridge, toll 1")
  expect not tab.is_visible(lost("Grumblewick"))
  expect_pennyford_starred(tab)
}

test "a save that can't be read at all is reported before a move replaces it" {
  cut_off = "{one_damaged.cut_text("lewick").0}"
  tab = open_saved(cut_off)
  expect tab.is_visible(all_lost) and tab.stored(:unsent, "progress") == cut_off
  put(tab, 0, 3)
  tab.reload()
  expect shown_tolls(tab)[0] == 3 and not tab.is_visible(all_lost)
}

fn mentions_damage(tab: BrowserTab) -> Bool { tab.has_text(css("body"), "couldn’t be read") }

const starred = `"Pennyford":{"tolls":[3,2,7,4,6,1,5],"was_solved":true,"has_star":true}`
const begun = `"Muddlemere":{"tolls":[null,4],"hints_bought":2}`
const muddlemere = "/?town=muddlemere"

fn expect_others_outlast_a_move(tab: BrowserTab) {
  put(tab, 0, 3)
  tab.reload()
  expect shown_tolls(tab)[..2] == [3, 4] and text_of(tab, "#debt") == "You owe 3 coins"
  expect_pennyford_starred(tab)
}

const bad_records: List<Text> = [
  `null`,
  `7`,
  `"x"`,
  `[]`,
  `{"tolls":[1.5]}`,
  `{"tolls":[1],"tolls":[2]}`,
  `{"notes":[3]}`,
  `{"hints_bought":-1}`,
  `{"hints_bought":65536}`,
  `{"hints":[{"hint":"riddle"}]}`,
  `{"purchase":{}}`,
  `{"has_star":1}`,
  `{"tolls":["\ud800"]}`,
  "\{\"tolls\":{"[".repeat(500)}{"]".repeat(500)}}",
]

test "however records are damaged, their towns are named and the others lose nothing" {
  set_time_limit(120s)
  bad = bad_records[each(0..bad_records.size)]
  saved = "\{\"towns\":\{{starred},\"Grumblewick\":{bad},{begun},\"Pinchbury\":{bad}}}"
  area = each(TabStorageArea.unsent, TabStorageArea.local)
  tab = open_saved(saved, area: area, address: muddlemere)
  expect tab.is_visible(lost("Grumblewick and Pinchbury")) and not tab.is_visible(all_lost)
  expect_others_outlast_a_move(tab)
  expect not mentions_damage(tab)
}

test "damage that's in no town's record costs no town" {
  set_time_limit(120s)
  (extra_town, rest) =
    each(("", `,"last_town":5`), (`,"Atlantis":7`, ""), (`,"Grumblewick":{},"Grumblewick":{}`, ""))
  tab = open_saved("\{\"towns\":\{{starred},{begun}{extra_town}}{rest}}", address: muddlemere)
  expect not mentions_damage(tab)
  expect_others_outlast_a_move(tab)
}

test "whatever makes a whole save unreadable, the page says so and play goes on" {
  set_time_limit(120s)
  saved = each("", "null", "[]", `{"towns":7}`, `{"towns":{"Pennyford":{"tolls":[3,,]}}}`)
  area = each(TabStorageArea.unsent, TabStorageArea.local)
  tab = open_saved(saved, area: area, address: muddlemere)
  expect tab.is_visible(all_lost)
  put(tab, 0, 3)
  tab.reload()
  expect shown_tolls(tab)[0] == 3 and not mentions_damage(tab)
}

test "a record that's damaged while the page is open is named too" {
  tab = open_saved("\{\"towns\":\{{starred},{begun}}}", address: muddlemere)
  damaged = "\{\"towns\":\{{starred},{begun},\"Grumblewick\":7}}"
  tab.store(:unsent, "progress", damaged, is_heard: each(true, false))
  put(tab, 2, 5)
  expect tab.is_visible(lost("Grumblewick"))
  expect_others_outlast_a_move(tab)
}

test "an earlier release's save isn't complained of once there's a newer one" {
  tab = open_saved("\{\"towns\":\{{starred},{begun}}}", address: muddlemere)
  tab.store(:local, "progress", each(one_damaged, "["))
  tab.reload()
  expect not mentions_damage(tab)
}
