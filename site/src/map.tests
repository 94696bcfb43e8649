// What the map shows.
import test_tabs { css, open_tab }
import ./playing { put_all }

with test_tabs

test "the map shows each island's ledger, and a place for each toll" {
  tab = open_tab("/")
  expect tab.texts(css(".island .name")) == ["Alder", "Brine", "Coot", "Dock", "Eel", "Fen"]
  expect tab.texts(css(".island .total")) == ["5", "14", "13", "1", "12", "11"]
  expect tab.texts(css("#island-3 .banner")) == ["Start"]
  expect tab.texts(css("#island-1 .banner")) == ["Finish"]
  expect tab.count(css(".gate")) == 7
}

test "a bridge is drawn between its own two islands, with its toll halfway" {
  tab = open_tab("/")
  expect tab.attribute(css("#island-0"), "transform") == "translate(84.0 84.0)"
  expect tab.attribute(css("#island-4"), "transform") == "translate(260.0 260.0)"
  expect tab.attribute("Alder–Eel bridge, blank", "transform") == "translate(172.0 172.0)"
  expect tab.count(css(".planks[transform='translate(84.0 84.0) rotate(45)']")) == 1
}

test "each island shows what's left of its total, until it balances" {
  tab = open_tab("/")
  put_all(tab, [0, 2, 0, 0, 0, 1])
  expect tab.texts(css(".island .rest")) == ["3 left", "9 left"]
  expect tab.texts(css(".island.balanced .name")) == ["Dock"]
  expect tab.count(css(".house.lit")) == 1
}

test "tolls that don't meet, and ledgers that can't add up, are marked" {
  tab = open_tab("/")
  put_all(tab, [6, 0, 0, 2, 5])
  expect tab.texts(css(".gate.wrong")) == ["6", "5"]
  expect tab.texts(css(".island.wrong .name")) == ["Alder"]
}

test "arrows point the way that the peddler went" {
  tab = open_tab("/")
  put_all(tab, [0, 2, 7, 4, 0, 1])
  expect tab.count(css(".arrow")) == 3
  expect tab.attribute(css("#bridge-5 .arrow"), "transform") == "rotate(0)"
  expect tab.attribute(css("#bridge-1 .arrow"), "transform") == "rotate(-135)"
  expect tab.attribute(css("#bridge-2 .arrow"), "transform") == "rotate(180)"
}

test "picking up a placed coin shows where it is" {
  tab = open_tab("/")
  put_all(tab, [3, 2])
  tab.click("Toll 2, placed")
  expect tab.name_of(css(".gate.held")) == "Alder–Eel bridge, toll 2"
}
