import test_tabs { css, open_tab }

with test_tabs

test "the map shows each island's ledger, and a place for each toll" {
  tab = open_tab("/")
  expect tab.texts(css(".island .name")) == ["Alder", "Brine", "Coot", "Dock", "Eel", "Fen"]
  expect tab.texts(css(".island .total")) == ["5", "14", "13", "1", "12", "11"]
  expect tab.texts(css("#island-3 .banner")) == ["Start"]
  expect tab.texts(css("#island-1 .banner")) == ["Finish"]
  expect tab.count(css(".gate")) == 7
}
