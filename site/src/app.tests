import test_tabs { css, open_tab }
import ./playing { heading, put, put_all, shown_tolls, text_of }

with test_tabs

test "the map shows each island's ledger, and a place for each toll" {
  tab = open_tab("/")
  expect tab.texts(css(".island .name")) == ["Alder", "Brine", "Coot", "Dock", "Eel", "Fen"]
  expect tab.texts(css(".island .total")) == ["5", "14", "13", "1", "12", "11"]
  expect tab.texts(css("#island-3 .banner")) == ["Start"]
  expect tab.texts(css("#island-1 .banner")) == ["Finish"]
  expect tab.count(css(".gate")) == 7
}

test "a bridge and a coin can be picked in either order" {
  tab = open_tab("/")
  tab.click("Dock–Eel bridge, blank")
  expect heading(tab) == "Toll for Dock–Eel"
  tab.click("Toll 1")
  tab.click("Toll 2")
  expect heading(tab) == "Pick a bridge for 2"
  tab.click("Alder–Eel bridge, blank")
  expect shown_tolls(tab) == [0, 2, 0, 0, 0, 1, 0]
  expect tab.texts(css(".coin.placed")) == ["1", "2"]
  expect text_of(tab, "#count") == "2 of 7 placed"
}

test "a coin that's picked twice is put back" {
  tab = open_tab("/")
  tab.click("Toll 2")
  tab.click("Toll 2")
  tab.click("Alder–Eel bridge, blank")
  expect text_of(tab, "#count") == "0 of 7 placed"
}

test "a toll that's used again moves, and one Undo brings back both bridges" {
  tab = open_tab("/")
  put_all(tab, [3, 2])
  put(tab, 1, 3)
  expect shown_tolls(tab) == [0, 3, 0, 0, 0, 0, 0]
  tab.click("Undo")
  expect shown_tolls(tab) == [3, 2, 0, 0, 0, 0, 0]
  tab.click("Redo")
  expect shown_tolls(tab) == [0, 3, 0, 0, 0, 0, 0] and tab.is_disabled("Redo")
}

test "Erase blanks one bridge, and Clear blanks them all until it's undone" {
  tab = open_tab("/")
  expect tab.is_disabled("Erase") and tab.is_disabled("Undo") and tab.is_disabled("Clear")
  put_all(tab, [3, 2, 7])
  tab.click("Alder–Eel bridge, toll 2")
  tab.click("Erase")
  tab.click("Clear")
  expect shown_tolls(tab) == [0, 0, 0, 0, 0, 0, 0]
  tab.click("Undo")
  expect shown_tolls(tab) == [3, 0, 7, 0, 0, 0, 0]
}

test "each island shows what's left of its total, until it balances" {
  tab = open_tab("/")
  put_all(tab, [0, 2, 0, 0, 0, 1])
  expect tab.texts(css(".island .rest")) == ["3 left", "9 left"]
  expect tab.texts(css(".island.balanced .name")) == ["Dock"]
  expect tab.count(css(".house.lit")) == 1
}

test "tolls that don't meet, and ledgers that can't add up, are marked" {
  tab = open_tab("/")
  put_all(tab, [6, 0, 0, 2, 5])
  expect tab.texts(css(".gate.wrong")) == ["6", "5"]
  expect tab.texts(css(".island.wrong .name")) == ["Alder"]
}

test "arrows point the way that the peddler went" {
  tab = open_tab("/")
  put_all(tab, [0, 2, 7, 4, 0, 1])
  expect tab.count(css(".arrow")) == 3
  expect tab.attribute(css("#bridge-5 .arrow"), "transform") == "rotate(0)"
  expect tab.attribute(css("#bridge-1 .arrow"), "transform") == "rotate(-135)"
  expect tab.attribute(css("#bridge-2 .arrow"), "transform") == "rotate(180)"
}

test "penciled notes aren't tolls, and go when their toll is placed" {
  tab = open_tab("/")
  tab.click("Pencil")
  tab.click("Alder–Brine bridge, blank")
  for toll in [3, 6, 2, 5, 6] { tab.click("Toll {toll}") }
  expect tab.texts(css("#bridge-0 .notes")) == ["2 3", "5"]
  expect text_of(tab, "#count") == "0 of 7 placed"
  tab.click("Pencil")
  put(tab, 1, 2)
  expect tab.name_of(css("#bridge-0")) == "Alder–Brine bridge, maybe 3 or 5"
}

test "with the pencil on, a coin stays in hand, and writing its toll rubs out its notes in one step" {
  tab = open_tab("/")
  for control in ["Pencil", "Toll 4", "Alder–Brine bridge, blank", "Brine–Eel bridge, blank"] {
    tab.click(control)
  }

  noted = ["Alder–Brine bridge, maybe 4", "Brine–Eel bridge, maybe 4"]
  expect noted.all(label => tab.is_visible(label))
  expect heading(tab) == "Pick a bridge for 4"
  for control in ["Pencil", "Brine–Eel bridge, maybe 4"] { tab.click(control) }
  expect tab.is_visible("Brine–Eel bridge, toll 4") and tab.is_visible("Alder–Brine bridge, blank")
  expect heading(tab) == "Pick a bridge, then its toll"
  tab.click("Undo")
  expect noted.all(label => tab.is_visible(label))
}

test "the sound stays off once it's turned off" {
  tab = open_tab("/")
  expect tab.attribute("Sound", "aria-pressed") == "true"
  tab.click("Sound")
  tab.reload()
  expect tab.attribute("Sound", "aria-pressed") == "false"
}

test "keys that are pressed in the help don't reach the map" {
  tab = open_tab("/")
  tab.click(css("#bridge-0"))
  tab.click("How to play")
  expect tab.is_visible("Tolls pair up")
  tab.press("3")
  tab.press("escape")
  expect not tab.is_visible("Tolls pair up") and text_of(tab, "#count") == "0 of 7 placed"
}

test "picking up a placed coin shows where it is" {
  tab = open_tab("/")
  put_all(tab, [3, 2])
  tab.click("Toll 2, placed")
  expect tab.name_of(css(".gate.held")) == "Alder–Eel bridge, toll 2"
}

test "the largest town fits a phone, and stays in sight beside a hint" {
  tab = open_tab("/?town=pinchbury")
  tab.resize(360, 740)
  expect not tab.overflows_horizontally(css("html"))
  last_coin = tab.bounding_box("Toll 30")
  expect last_coin.y + last_coin.height <= 740.0
  tab.click("Buy a hint for 1 coin")
  expect tab.bounding_box(css(".map")).y >= 0.0
}

test "a bridge is drawn between its own two islands, with its toll halfway" {
  tab = open_tab("/")
  expect tab.attribute(css("#island-0"), "transform") == "translate(84.0 84.0)"
  expect tab.attribute(css("#island-4"), "transform") == "translate(260.0 260.0)"
  expect tab.attribute("Alder–Eel bridge, blank", "transform") == "translate(172.0 172.0)"
  expect tab.count(css(".planks[transform='translate(84.0 84.0) rotate(45)']")) == 1
}
