// The wet towns, as the page shows them. Wearymouth's map is drawn in samples.tests.
import test_tabs { BrowserTab, css, open_tab, wait }
import ./playing { choose, open_muted, put, put_all, text_of, village }
import ./samples { wearymouth_tolls }

with test_tabs

const brine_coot = 3
const coot_fen = 6

const star_warning = "A hint costs this town’s star."

fn open_wearymouth() -> BrowserTab { open_muted("/?town=wearymouth") }

// What each island shows for its total, from Alder to Ivy. A blot is a "*".
fn totals(tab: BrowserTab) -> Text {
  shown = List.filled_by(tab.count(css(".island")), island => {
    text_of(tab, "#island-{island} .total") + "*".repeat(tab.count(css("#island-{island} .blot")))
  })

  shown.join(" ")
}

const all_smudged = "* 44 * 13 22 30 * * 9"

fn ways_at(tab: BrowserTab, island: Int) -> List<Text> {
  tab.click(css("#island-{island}"))
  tab.texts(css(".ways li"))
}

test "a smudged island shows a blot, and its label gives no total" {
  tab = open_wearymouth()
  expect totals(tab) == all_smudged
  expect [0, 2, 6, 7].map(island => tab.name_of(css("#island-{island}"))) == [
    "Alder island, Finish, smudged",
    "Coot island, smudged",
    "Gull island, Start, smudged",
    "Heron island, smudged",
  ]

  expect text_of(tab, "#island-6 .banner") == "Start"
    and text_of(tab, "#island-0 .banner") == "Finish"
  expect tab.is_visible(star_warning)
  tab.click("Towns")
  expect text_of(tab, "#tally").starts_with("0 of 84 solved.")
}

test "the troll explains the blots in a wet town alone, and so does How to play in any" {
  (address, is_wet) = each(("/?town=wearymouth", true), ("/", false))
  tab = open_muted(address)
  expect text_of(tab, "#speech").contains("Rain has smudged some of those numbers into blots")
    == is_wet
  tab.click("How to play")
  expect tab.is_visible("Blots in the wet towns")
}

test "a smudged ledger lists the ways that fit the map, whatever they add up to" {
  tab = open_wearymouth()
  tab.click("Do the sums for me")
  expect ways_at(tab, 2) == List.filled_by(12, n => "({n + 1}+{n + 2})")
  expect ways_at(tab, 0) == List.filled_by(11, n => "({n + 1}+{n + 2}) + 13")
  expect ways_at(tab, 6) == ["1"]

  // Two pairs from thirteen tolls are two choices from eleven.
  expect ways_at(tab, 7) == ["There are still 55 ways. Try a quieter island."]
  put(tab, brine_coot, 10)
  expect ways_at(tab, 2) == ["(9+10)", "(10+11)"] and text_of(tab, ".sum") == "10 + ? = smudged"
  expect ways_at(tab, 0).size == 9
  put(tab, coot_fen, 4)
  expect ways_at(tab, 2) == ["No way fits the tolls that you’ve placed."]
  expect text_of(tab, ".sum") == "4 + 10 = smudged" and tab.count(css(".wrong")) == 0
}

test "a smudged island isn't marked, whether its tolls are wrong or right" {
  tab = open_wearymouth()
  put(tab, coot_fen, 11)
  put(tab, brine_coot, 12)
  expect tab.count(css(".wrong")) == 0 and text_of(tab, "#speech").starts_with("In by one toll")
  for button in ["Buy a hint for 1 coin", "Tell me more"] { tab.click(button) }
  expect text_of(tab, "#speech").starts_with("That isn’t what he paid on Brine–Coot.")
  expect not tab.is_visible(star_warning) and text_of(tab, "#debt") == "You owe 1 coin"
  put(tab, brine_coot, 10)
  expect totals(tab) == all_smudged and tab.is_visible("Coot island, smudged")
  expect tab.count(css("#island-2 .mark, #island-2 .rest, .house.lit")) == 0
}

test "a hint from a smudged start does no subtraction, and outlasts a reload" {
  tab = open_wearymouth()
  put_all(tab, wearymouth_tolls.map(toll => if toll == 1 { 0 } else { toll }))
  for button in ["Buy a hint for 1 coin", "Tell me more"] { tab.click(button) }
  for _ in 0..2 {
    expect tab.texts(css("#speech p")) == [
      "Gull is the start, so toll 1 stands alone there. Its ledger is smudged, but the only way that fits the map is 1.",
      "So 1 goes on its only blank bridge, Gull–Heron.",
    ]

    expect totals(tab) == all_smudged
    tab.reload()
  }

  tab.click("Write it in")
  expect tab.is_visible("Gull–Heron bridge, toll 1") and tab.is_visible("The ledger balances!")
  tab.click("Towns")
  expect tab.is_visible("Wet village 1, Wearymouth, solved")
}

test "thirteen hints solve Wearymouth, and none gives a smudged total" {
  set_time_limit(120s)
  tab = open_wearymouth()
  for _ in 0..13 {
    for _ in 0..2 {
      tab.click(css("#ask"))
      words = text_of(tab, "#speech")
      for secret in [
        "28", "21", "14", "Its 1 ", "Alder took", "Coot took", "Gull took", "Heron took",
      ] {
        expect not words.contains(secret)
      }
    }

    expect totals(tab) == all_smudged
    tab.click("Write it in")
  }

  expect text_of(tab, "#speech").ends_with("And you owe me 91 coins for 13 hints.")
}

fn solve_wearymouth() -> BrowserTab {
  tab = open_wearymouth()
  tab.set_frame_rate(10)
  put_all(tab, wearymouth_tolls)
  tab
}

test "the replay inks each total in at its island's last toll, and smudges it on the way back" {
  tab = solve_wearymouth()
  expect totals(tab) == all_smudged
  story = [
    (5, "* 44 * 13 22 30 1 * 9"),
    (6, "* 44 * 13 22 30 1 14 9"),
    (10, "* 44 * 13 22 30 1 14 9"),
    (11, "* 44 21 13 22 30 1 14 9"),
    (13, "28 44 21 13 22 30 1 14 9"),
    (5, "* 44 * 13 22 30 1 * 9"),
  ]

  for (paid, shown) in story {
    tab.type("Bridges crossed", "{paid}")
    expect totals(tab) == shown
  }

  // Gull now looks like Ivy, the other island whose tolls are all paid.
  expect tab.texts(css(".balanced .name")) == ["Gull", "Ivy"] and tab.count(css(".house.lit")) == 2
  expect tab.is_visible("Gull island, Start, total 1, balanced")
    and tab.is_visible("Heron island, smudged")
  tab.click("Solve it again")
  expect totals(tab) == all_smudged and not tab.is_visible(star_warning)
  tab.click("Towns")
  expect tab.is_visible("Wet village 1, Wearymouth, solved with no hints")
}

test "the blots return when another tab clears the town, and don't stay away in the next one" {
  set_time_limit(120s)
  tab = solve_wearymouth()
  wait(25s)
  expect tab.count(css(".blot")) == 0
  if each(false, true) {
    open_tab("/?town=wearymouth").click("Solve it again")
    expect totals(tab) == all_smudged
  } else {
    tab.click("Next town")
    expect tab.count(css(".blot")) == 6 and tab.count(css(".total")) == 3
    choose(tab, "Wearymouth")
    expect totals(tab) == all_smudged
  }
}
