import test_tabs { BrowserTab, css }
import ./atlas { Place }
import ./playing { capital, open_muted, pennyford_tolls, put_all }
import ./sheet { Sheet }

with test_tabs

test "a bridge opens the ledgers at both its ends, and the sums are done only on request" {
  tab = open_muted("/")
  put_all(tab, [0, 2, 0, 0, 0, 1])
  tab.click("Brine–Eel bridge, blank")
  expect tab.texts(css(".ledger h3")) == ["Brine", "Eel"]
  expect tab.texts(css(".ledger .sum")) == ["? + ? + ? = 14", "1 + 2 + ? + ? = 12"]
  expect tab.count(css(".ways li")) == 0
  tab.click("Do the sums for me")
  expect tab.texts(css(".ways li")) == ["(3+4) + 7", "(1+2) + (4+5)"]
}

test "an island's ledger says when it can't add up" {
  tab = open_muted("/")
  tab.click("Do the sums for me")
  put_all(tab, [4, 2])
  tab.click("Alder island, total 5, doesn’t add up")
  expect tab.texts(css(".ledger .sum")) == ["2 + 4 ≠ 5"]
  expect tab.texts(css(".ways li")) == ["It can’t add up with the tolls that you’ve placed."]
}

// Jetty's six bridges come to 139, so its three arrivals come to 68.
test "a busy island's ways are counted, and not listed" {
  var count = 0
  for first in 1..=29 {
    for second in first + 2..=29 {
      if second + 2 <= 68 - first - second <= 29 { count += 1 }
    }
  }

  tab = open_muted(capital)
  tab.click("Do the sums for me")
  tab.click(css("#island-9"))
  expect tab.texts(css(".ways li")) == ["There are still {count} ways. Try a quieter island."]
}

test "the sums are still done in the next town" {
  tab = open_muted("/")
  tab.click("Do the sums for me")
  put_all(tab, pennyford_tolls)
  tab.click("Next town")
  expect tab.is_checked("Do the sums for me")
  tab.click(css("#island-0"))
  expect tab.texts(css(".ledger h3")) == ["Alder"] and tab.texts(css(".ways li")) == ["(3+4)"]
}

fn open_with_hint_and_sums(name: Str) -> BrowserTab {
  tab = open_muted("/?town={name}")
  tab.resize(1280, 800)
  for button in ["Do the sums for me", "Buy a hint for 1 coin", "Tell me more"] {
    tab.click(button)
  }

  tab
}

// The masthead shows that the page hasn't scrolled.
fn is_all_in_sight(tab: BrowserTab) -> Bool {
  tab.bounding_boxes(css(".masthead, .map, .coins, #speech, .ledger")).all(box => {
    0.0 <= box.x and box.x + box.width <= 1280.0 and 0.0 <= box.y and box.y + box.height <= 800.0
  })
}

test "at 1280 by 800, the map, the coins, a hint and both of a bridge's ledgers are in sight" {
  tab = open_with_hint_and_sums("pinchbury")
  tab.click("Fen–Jetty bridge, blank")
  expect tab.texts(css(".ledger h3")) == ["Fen", "Jetty"]
  expect tab.count(css("[aria-label='Ways to make Fen’s total'] li")) == 8
  expect is_all_in_sight(tab)
}

test "so they are in each capital, for the bridge that has the most ways listed" {
  set_time_limit(120s)
  place = Place { rank: :capital, number: each(1..=12) }
  town = place.puzzle().town
  fullest = town.bridges.max_by(ends => {
    [ends.a, ends.b]
      .map(island => possible_ways(town, Sheet(town.last_toll()), island))
      .sum(ways => if ways.size > most_ways_listed { 0 } else { ways.flatten().size })
  })

  tab = open_with_hint_and_sums(place.name())
  tab.click("{(fullest else panic("a town has bridges")).name()} bridge, blank")
  expect tab.count(css(".ledger")) == 2 and is_all_in_sight(tab)
}
