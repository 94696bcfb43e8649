import test_tabs { css }
import ./playing { open_muted, put_all }

with test_tabs

test "a bridge opens the ledgers at both its ends, and the sums are done only on request" {
  tab = open_muted("/")
  put_all(tab, [0, 2, 0, 0, 0, 1])
  tab.click("Brine–Eel bridge, blank")
  expect tab.texts(css(".ledger h3")) == ["Brine", "Eel"]
  expect tab.texts(css(".ledger .sum")) == ["? + ? + ? = 14", "1 + 2 + ? + ? = 12"]
  expect tab.count(css(".ways li")) == 0
  tab.click("Do the sums for me")
  expect tab.texts(css(".ways li")) == ["(3+4) + 7", "(1+2) + (4+5)"]
}

test "an island's ledger says when it can't add up" {
  tab = open_muted("/")
  tab.click("Do the sums for me")
  put_all(tab, [4, 2])
  tab.click("Alder island, total 5, doesn’t add up")
  expect tab.texts(css(".ledger .sum")) == ["2 + 4 ≠ 5"]
  expect tab.texts(css(".ways li")) == ["It can’t add up with the tolls that you’ve placed."]
}
