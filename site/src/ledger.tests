import test_tabs { css }
import ./playing { open_muted, pennyford_tolls, put_all }

with test_tabs

test "a bridge opens the ledgers at both its ends, and the sums are done only on request" {
  tab = open_muted("/")
  put_all(tab, [0, 2, 0, 0, 0, 1])
  tab.click("Brine–Eel bridge, blank")
  expect tab.texts(css(".ledger h3")) == ["Brine", "Eel"]
  expect tab.texts(css(".ledger .sum")) == ["? + ? + ? = 14", "1 + 2 + ? + ? = 12"]
  expect tab.count(css(".ways li")) == 0
  tab.click("Do the sums for me")
  expect tab.texts(css(".ways li")) == ["(3+4) + 7", "(1+2) + (4+5)"]
}

test "an island's ledger says when it can't add up" {
  tab = open_muted("/")
  tab.click("Do the sums for me")
  put_all(tab, [4, 2])
  tab.click("Alder island, total 5, doesn’t add up")
  expect tab.texts(css(".ledger .sum")) == ["2 + 4 ≠ 5"]
  expect tab.texts(css(".ways li")) == ["It can’t add up with the tolls that you’ve placed."]
}

// Jetty's six bridges come to 139, so its three arrivals come to 68.
test "a busy island's ways are counted, and not listed" {
  var count = 0
  for first in 1..=29 {
    for second in first + 2..=29 {
      if second + 2 <= 68 - first - second <= 29 { count += 1 }
    }
  }

  tab = open_muted("/?town=pinchbury")
  tab.click("Do the sums for me")
  tab.click(css("#island-9"))
  expect tab.texts(css(".ways li")) == ["There are still {count} ways. Try a quieter island."]
}

test "the sums are still done in the next town" {
  tab = open_muted("/")
  tab.click("Do the sums for me")
  put_all(tab, pennyford_tolls)
  tab.click("Next town")
  expect tab.is_checked("Do the sums for me")
  tab.click(css("#island-0"))
  expect tab.texts(css(".ledger h3")) == ["Alder"] and tab.texts(css(".ways li")) == ["(3+4)"]
}
