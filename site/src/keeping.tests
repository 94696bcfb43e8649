// Nothing that a player has made or paid for is lost.
import test_tabs { BrowserTab, css, open_tab }
import ./playing {
  Interruption, choose, interrupt, open_muted, pennyford_tolls, put, put_all, shown_tolls, village,
}

with test_tabs

test "a toll that could have had a second digit is kept when another town is chosen" {
  tab = open_muted(village)
  tab.press_in(css("#bridge-5"), "1")
  interrupt(tab, :other_town)
  expect shown_tolls(tab)[5] == 1
}

test "a half-typed toll or note outlasts any interruption" {
  set_time_limit(120s)
  (is_note, contents) = each((false, "toll 1, breaks the walk"), (true, "maybe 1"))
  tab = open_muted(village)
  if is_note { tab.click("Pencil") }
  tab.press_in(css("#bridge-0"), "1")
  interrupt(tab, Interruption.all[each(0..Interruption.all.size)])
  expect tab.name_of(css("#bridge-0")) == "Alder–Brine bridge, {contents}"
}

test "undoing Clear brings back a half-typed toll with the rest" {
  tab = open_muted(village)
  put(tab, 1, 12)
  tab.press_in(css("#bridge-0"), "1")
  for button in ["Clear", "Undo"] { tab.click(button) }
  expect shown_tolls(tab)[..2] == [1, 12]
}

test "Clear can still be undone after choosing the town that's already open" {
  tab = open_muted(village)
  put(tab, 1, 12)
  tab.click("Clear")
  interrupt(tab, :same_town)
  tab.press("ctrl+z")
  expect shown_tolls(tab)[1] == 12
}

test "Clear can't be undone once the town has been left" {
  tab = open_muted(village)
  put(tab, 1, 12)
  tab.click("Clear")
  interrupt(tab, each(Interruption.reload, Interruption.other_town))
  expect tab.is_disabled("Undo") and shown_tolls(tab)[1] == 0
}

type Aside = dialog | same_town | hidden | hint_in_other_tab | other_town_in_other_tab

test "Undo outlasts whatever leaves the town open and its work as it was" {
  tab = open_muted(village)
  put(tab, 1, 12)
  tab.click("Clear")
  match Aside.all[each(0..Aside.all.size)] {
    :dialog => for button in ["Towns", "Close", "How to play", "Close"] { tab.click(button) }
    :same_town => choose(tab, "Farthingmarsh")
    :hidden => {
      tab.hide()
      tab.show()
    }
    :hint_in_other_tab => open_tab(village).click("Buy a hint for 1 coin")
    :other_town_in_other_tab => put(open_tab("/?town=pennyford"), 0, 3)
  }

  tab.press("ctrl+z")
  expect shown_tolls(tab)[1] == 12
}

fn switches(tab: BrowserTab) -> List<Bool> {
  pressed = ["Pencil", "Sound"].map(name => tab.attribute(name, "aria-pressed") == "true")
  pressed + [tab.is_checked("Do the sums for me")]
}

// Each takes the desk away for a while, to show a solved town.
type Detour = solve_again | next_town | solved_town | solved_in_other_tab

test "every switch stays as it's set for the rest of the visit" {
  set_time_limit(120s)
  tab = open_muted("/")
  tab.set_frame_rate(4)
  detour = Detour.all[each(0..Detour.all.size)]
  if detour == :solved_town {
    put_all(tab, pennyford_tolls)
    tab.click("Next town")
  }

  for _ in 0..each(1, 2) {
    for name in ["Pencil", "Do the sums for me"] { tab.click(name) }
  }

  before = switches(tab)
  match detour {
    :solve_again | :next_town => for _ in 0..7 * 3 { tab.press("h") }
    :solved_town => choose(tab, "Pennyford")
    :solved_in_other_tab => put_all(open_tab("/"), pennyford_tolls)
  }

  tab.click(if detour == :next_town { "Next town" } else { "Solve it again" })
  expect switches(tab) == before
}
