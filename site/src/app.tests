// The page as a whole.
import test_tabs { BrowserTab, css, open_tab }
import ./playing {
  alder_brine, alder_eel, brine_coot, brine_eel, choose, coot_fen, dock_eel, eel_fen, heading,
  open_muted, pennyford_tolls, put, put_all, text_of, watch,
}

with test_tabs

test "Pennyford can be played just as README.md shows" {
  tab = open_muted("/", frame_rate: 10)
  put(tab, dock_eel, 1)
  expect text_of(tab, ".balanced .name") == "Dock" and text_of(tab, "#island-4 .rest") == "11 left"
  put(tab, alder_eel, 2)
  put(tab, alder_brine, 3)
  tab.click("Walk it")
  expect watch(tab) == "Dock Eel Alder Brine"
  expect heading(tab) == "He’s on Brine. Where did he pay 4?"

  put(tab, brine_coot, 7)
  put(tab, coot_fen, 6)
  expect text_of(tab, "#island-1 .rest") == "4 left"
  put(tab, brine_eel, 4)
  put(tab, eel_fen, 5)
  expect tab.is_visible("The ledger balances!")
  expect text_of(tab, "#speech").ends_with("Have a star, you miser.")
  expect watch(tab) == "Dock Eel Alder Brine Eel Fen Coot Brine"
  expect tab.texts(css(".figures dd")) == ["7", "28", "0"]
  tab.click("Next town")
  expect text_of(tab, "#place") == "Grumblewick · Hamlet 2"
}

test "the sound stays off once it's turned off" {
  tab = open_tab("/")
  expect tab.attribute("Sound", "aria-pressed") == "true"
  tab.click("Sound")
  tab.reload()
  expect tab.attribute("Sound", "aria-pressed") == "false"
}

fn switches(tab: BrowserTab) -> List<Bool> {
  pressed = ["Pencil", "Sound"].map(name => tab.attribute(name, "aria-pressed") == "true")
  pressed + [tab.is_checked("Do the sums for me")]
}

// Each takes the desk away for a while, to show a solved town.
type Detour = solve_again | next_town | solved_town | solved_in_other_tab

test "every switch stays as it's set for the rest of the visit" {
  set_time_limit(120s)
  tab = open_muted("/")
  tab.set_frame_rate(4)
  detour = Detour.all[each(0..Detour.all.size)]
  if detour == :solved_town {
    put_all(tab, pennyford_tolls)
    tab.click("Next town")
  }

  for _ in 0..each(1, 2) {
    for name in ["Pencil", "Do the sums for me"] { tab.click(name) }
  }

  before = switches(tab)
  match detour {
    :solve_again | :next_town => for _ in 0..7 * 3 { tab.press("h") }
    :solved_town => choose(tab, "Pennyford")
    :solved_in_other_tab => put_all(open_tab("/"), pennyford_tolls)
  }

  tab.click(if detour == :next_town { "Next town" } else { "Solve it again" })
  expect switches(tab) == before
}

test "the largest town fits a phone, and stays in sight beside a hint" {
  tab = open_tab("/?town=pinchbury")
  tab.resize(360, 740)
  expect not tab.overflows_horizontally(css("html"))
  last_coin = tab.bounding_box("Toll 30")
  expect last_coin.y + last_coin.height <= 740.0
  tab.click("Buy a hint for 1 coin")
  expect tab.bounding_box(css(".map")).y >= 0.0
}
