// Writing tolls and notes, erasing them, and undoing that.
import test_tabs { css, open_tab }
import ./playing {
  Interruption, choose, heading, interrupt, open_muted, put, put_all, shown_tolls, text_of, village,
}

with test_tabs

test "a bridge and a coin can be picked in either order" {
  tab = open_tab("/")
  tab.click("Dock–Eel bridge, blank")
  expect heading(tab) == "Toll for Dock–Eel"
  tab.click("Toll 1")
  tab.click("Toll 2")
  expect heading(tab) == "Pick a bridge for 2"
  tab.click("Alder–Eel bridge, blank")
  expect shown_tolls(tab) == [0, 2, 0, 0, 0, 1, 0]
  expect tab.texts(css(".coin.placed")) == ["1", "2"]
  expect text_of(tab, "#count") == "2 of 7 placed"
}

test "a coin that's picked twice is put back" {
  tab = open_tab("/")
  tab.click("Toll 2")
  tab.click("Toll 2")
  tab.click("Alder–Eel bridge, blank")
  expect text_of(tab, "#count") == "0 of 7 placed"
}

test "a toll that's used again moves, and one Undo brings back both bridges" {
  tab = open_tab("/")
  put_all(tab, [3, 2])
  put(tab, 1, 3)
  expect shown_tolls(tab) == [0, 3, 0, 0, 0, 0, 0]
  tab.click("Undo")
  expect shown_tolls(tab) == [3, 2, 0, 0, 0, 0, 0]
  tab.click("Redo")
  expect shown_tolls(tab) == [0, 3, 0, 0, 0, 0, 0] and tab.is_disabled("Redo")
}

test "penciled notes aren't tolls, and go when their toll is placed" {
  tab = open_tab("/")
  tab.click("Pencil")
  tab.click("Alder–Brine bridge, blank")
  for toll in [3, 6, 2, 5, 6] { tab.click("Toll {toll}") }
  expect tab.texts(css("#bridge-0 .notes")) == ["2 3", "5"]
  expect text_of(tab, "#count") == "0 of 7 placed"
  tab.click("Pencil")
  put(tab, 1, 2)
  expect tab.name_of(css("#bridge-0")) == "Alder–Brine bridge, maybe 3 or 5"
}

test "with the pencil on, a coin stays in hand, and writing its toll rubs out its notes in one step" {
  tab = open_tab("/")
  for control in ["Pencil", "Toll 4", "Alder–Brine bridge, blank", "Brine–Eel bridge, blank"] {
    tab.click(control)
  }

  noted = ["Alder–Brine bridge, maybe 4", "Brine–Eel bridge, maybe 4"]
  expect noted.all(label => tab.is_visible(label))
  expect heading(tab) == "Pick a bridge for 4"
  for control in ["Pencil", "Brine–Eel bridge, maybe 4"] { tab.click(control) }
  expect tab.is_visible("Brine–Eel bridge, toll 4") and tab.is_visible("Alder–Brine bridge, blank")
  expect heading(tab) == "Pick a bridge, then its toll"
  tab.click("Undo")
  expect noted.all(label => tab.is_visible(label))
}

test "Erase blanks one bridge, and Clear blanks them all until it's undone" {
  tab = open_tab("/")
  expect tab.is_disabled("Erase") and tab.is_disabled("Undo") and tab.is_disabled("Clear")
  put_all(tab, [3, 2, 7])
  tab.click("Alder–Eel bridge, toll 2")
  tab.click("Erase")
  tab.click("Clear")
  expect shown_tolls(tab) == [0, 0, 0, 0, 0, 0, 0]
  tab.click("Undo")
  expect shown_tolls(tab) == [3, 0, 7, 0, 0, 0, 0]
}

test "Clear can still be undone after choosing the town that's already open" {
  tab = open_muted(village)
  put(tab, 1, 12)
  tab.click("Clear")
  interrupt(tab, :same_town)
  tab.press("ctrl+z")
  expect shown_tolls(tab)[1] == 12
}

test "Clear can't be undone once the town has been left" {
  tab = open_muted(village)
  put(tab, 1, 12)
  tab.click("Clear")
  interrupt(tab, each(Interruption.reload, Interruption.other_town))
  expect tab.is_disabled("Undo") and shown_tolls(tab)[1] == 0
}

type Aside = dialog | same_town | hidden | hint_in_other_tab | other_town_in_other_tab

test "Undo outlasts whatever leaves the town open and its work as it was" {
  tab = open_muted(village)
  put(tab, 1, 12)
  tab.click("Clear")
  match Aside.all[each(0..Aside.all.size)] {
    :dialog => for button in ["Towns", "Close", "How to play", "Close"] { tab.click(button) }
    :same_town => choose(tab, "Farthingmarsh")
    :hidden => {
      tab.hide()
      tab.show()
    }
    :hint_in_other_tab => open_tab(village).click("Buy a hint for 1 coin")
    :other_town_in_other_tab => put(open_tab("/?town=pennyford"), 0, 3)
  }

  tab.press("ctrl+z")
  expect shown_tolls(tab)[1] == 12
}
