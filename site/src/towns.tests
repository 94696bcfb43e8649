import test_tabs { css }
import ./playing { capital, open_muted, open_saved, put, put_all, shown_tolls, text_of, village }

with test_tabs

test "each town keeps its own work, and has its own address" {
  tab = open_muted(capital)
  expect text_of(tab, "#place") == "Pinchbury · Capital 12" and tab.count(css(".gate")) == 30
  put(tab, 29, 30)
  tab.click("Buy a hint for 1 coin")
  tab.click("Toll 29")
  tab.click("Towns")
  tab.click("Hamlet 2, Grumblewick")
  expect tab.address() == "/?town=grumblewick"
  tab.click(css("#bridge-0"))
  expect shown_tolls(tab) == [0, 0, 0, 0, 0, 0, 0] and tab.is_disabled("Undo")
  expect tab.is_visible("Buy a hint for 1 coin")
  tab.click("Towns")
  tab.click("Capital 12, Pinchbury, begun")
  expect shown_tolls(tab)[29] == 30
}

test "an address that names no town opens the last one played" {
  tab = open_muted("/")
  tab.click("Towns")
  tab.click("Village 1, Farthingmarsh")
  tab.visit(each("/", "/?town=atlantis"))
  expect text_of(tab, "#place") == "Farthingmarsh · Village 1"
}

test "an address may be in capitals, and a round trip has one banner for both of its ends" {
  tab = open_muted("/?town=DRIZZLEBURY")
  expect text_of(tab, "#place") == "Drizzlebury · Hamlet 4"
  expect tab.count(css(".banner")) == 1 and text_of(tab, "#island-4 .banner") == "Start & finish"
  expect text_of(tab, "#speech").starts_with("A peddler walked from Eel and back again")
}

test "an old save counts toward all 84 towns, and the wet ones follow the last capital" {
  set_time_limit(120s)
  tab = open_saved(
    `{"towns":{"Pennyford":{"tolls":[3,2,7,4,6,1,5],"was_solved":true,"has_star":true}}}`
  )
  tab.click("Towns")
  expect tab.is_visible("Hamlet 1, Pennyford, solved with no hints")
    and tab.count(css(".place")) == 84
  expect text_of(tab, "#tally").starts_with("1 of 84 solved.")
  tab.click("Capital 12, Pinchbury")
  put_all(tab, Place { rank: :capital, number: 12 }.puzzle().answer.tolls.filter_map(toll => toll))
  tab.click("Next town")
  expect text_of(tab, "#place") == "Wearymouth · Wet village 1"
    and tab.address() == "/?town=wearymouth"
}
