// The page as a whole.
import test_tabs { BrowserTab, css, open_tab }
import ./playing { choose, open_muted, pennyford_tolls, put_all }

with test_tabs

test "the sound stays off once it's turned off" {
  tab = open_tab("/")
  expect tab.attribute("Sound", "aria-pressed") == "true"
  tab.click("Sound")
  tab.reload()
  expect tab.attribute("Sound", "aria-pressed") == "false"
}

fn switches(tab: BrowserTab) -> List<Bool> {
  pressed = ["Pencil", "Sound"].map(name => tab.attribute(name, "aria-pressed") == "true")
  pressed + [tab.is_checked("Do the sums for me")]
}

// Each takes the desk away for a while, to show a solved town.
type Detour = solve_again | next_town | solved_town | solved_in_other_tab

test "every switch stays as it's set for the rest of the visit" {
  set_time_limit(120s)
  tab = open_muted("/")
  tab.set_frame_rate(4)
  detour = Detour.all[each(0..Detour.all.size)]
  if detour == :solved_town {
    put_all(tab, pennyford_tolls)
    tab.click("Next town")
  }

  for _ in 0..each(1, 2) {
    for name in ["Pencil", "Do the sums for me"] { tab.click(name) }
  }

  before = switches(tab)
  match detour {
    :solve_again | :next_town => for _ in 0..7 * 3 { tab.press("h") }
    :solved_town => choose(tab, "Pennyford")
    :solved_in_other_tab => put_all(open_tab("/"), pennyford_tolls)
  }

  tab.click(if detour == :next_town { "Next town" } else { "Solve it again" })
  expect switches(tab) == before
}

test "the largest town fits a phone, and stays in sight beside a hint" {
  tab = open_tab("/?town=pinchbury")
  tab.resize(360, 740)
  expect not tab.overflows_horizontally(css("html"))
  last_coin = tab.bounding_box("Toll 30")
  expect last_coin.y + last_coin.height <= 740.0
  tab.click("Buy a hint for 1 coin")
  expect tab.bounding_box(css(".map")).y >= 0.0
}
