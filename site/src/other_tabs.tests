// Tabs that share a save, whether they hear of each other's moves or miss them.
import test_tabs { css, open_tab }
import ./playing {
  choose, dock_eel, dropped_move, is_gone, miss_a_save, open_muted, put, shown_tolls, text_of,
  village,
}

with test_tabs

test "two tabs work on one town together, and neither can undo the other's toll" {
  (first, second) = (open_tab("/"), open_tab("/"))
  put(first, 0, 3)
  first.click(css("#bridge-2"))
  put(second, 1, 2)
  expect shown_tolls(first) == [3, 2, 0, 0, 0, 0, 0] and first.is_disabled("Undo")
  put(first, 2, 7)
  first.click("Undo")
  expect shown_tolls(second) == [3, 2, 0, 0, 0, 0, 0]
}

test "tabs that take turns in two towns lose none of each other's work or debts" {
  (first, second, third) =
    (open_muted("/?town=pennyford"), open_tab("/?town=grumblewick"), open_tab("/?town=pennyford"))
  put(first, 0, 3)
  put(second, 0, 4)
  for tab in [first, second] { tab.click("Buy a hint for 1 coin") }
  put(third, 1, 2)
  third.click("Buy a hint for 2 coins")
  for tab in [first, second] { tab.reload() }
  expect shown_tolls(first) == [3, 2, 0, 0, 0, 0, 0]
    and text_of(first, "#debt") == "You owe 3 coins"
  expect shown_tolls(second) == [4, 0, 0, 0, 0, 0, 0]
    and text_of(second, "#debt") == "You owe 1 coin"
}

test "a tab's first move doesn't wipe a save that it missed, and it says that the move was dropped" {
  tab = open_muted("/")
  miss_a_save(tab, `{"towns":{"Pennyford":{"tolls":[3,2,7,null,null,null,null]}}}`)
  put(tab, dock_eel, 1)
  expect shown_tolls(tab) == [3, 2, 7, 0, 0, 0, 0] and tab.is_visible(dropped_move)
  tab.reload()
  expect shown_tolls(tab) == [3, 2, 7, 0, 0, 0, 0]
}

type Deed = write | erase | undo | clear | buy_hint | type_and_buy | open_town

test "a tab that missed a save catches up, whatever is done in it" {
  tab = open_muted(village)
  put(tab, 0, 3)
  newer = `{"tolls":[3,2,7,null,null,null,null],"notes":[[],[],[],[4,5]],"hints_bought":2}`
  miss_a_save(tab, "\{\"towns\":\{\"Farthingmarsh\":{newer},\"Grumblewick\":{newer}}}")
  deed = Deed.all[each(0..Deed.all.size)]
  match deed {
    :write => put(tab, 5, 7)
    :erase => tab.press_in(css("#bridge-0"), "backspace")
    :undo => tab.click("Undo")
    :clear => tab.click("Clear")
    :buy_hint => tab.click("Buy a hint for 1 coin")
    :type_and_buy => for key in ["1", "h"] { tab.press_in(css("#bridge-5"), key) }
    :open_town => choose(tab, "Grumblewick")
  }

  expect tab.is_visible(dropped_move) == (deed != :open_town)
  for _ in 0..2 {
    expect shown_tolls(tab)[..7] == [3, 2, 7, 0, 0, 0, 0] and text_of(tab, ".notes") == "4 5"
    expect text_of(tab, "#debt") == "You owe 3 coins" and tab.is_disabled("Undo")
    tab.reload()
  }
}

test "if a half-typed note is dropped for another tab's newer work, so is what ended it" {
  tab = open_muted(village)
  for control in ["Pencil", "Alder–Brine bridge, blank"] { tab.click(control) }
  tab.press("1")
  miss_a_save(tab, `{"towns":{"Farthingmarsh":{"tolls":[13]}}}`)
  if each(false, true) { tab.press("5") } else { tab.click("Toll 5") }
  expect text_of(tab, ".gate text") == "13" and shown_tolls(tab)[0] == 13
  expect tab.count(css(".toast"), showing: dropped_move) == 1
}

test "if a half-typed toll is dropped for another tab's newer work, Walk it goes by that" {
  tab = open_muted("/?town=wearymouth", frame_rate: 10)
  put(tab, 0, 13)
  newer = tab.stored(:unsent, "progress") else panic("nothing has been saved")
  tab.click("Undo")
  tab.press_in(css("#bridge-11"), "1")
  miss_a_save(tab, newer)
  tab.press("w")
  expect is_gone(tab) and tab.is_disabled("Walk it") and shown_tolls(tab)[0] == 13
}
