// The trial walk that "Walk it" starts. Pennyford's map is drawn in playing.tests.
import test_tabs { BrowserTab, css, open_tab, wait }
import ./playing {
  alder_brine, announced, brine_eel, capital, choose, dock_eel, heading, his_island, is_gone,
  open_muted, put, put_all, shown_tolls, stands_clear_on, text_of, watch,
}
import ./samples { wearymouth_tolls }
import ./twins { open_twins }

with test_tabs

// They lead from Dock to Brine by 1, 2 and 3. Toll 5 is further on.
const as_far_as_brine: List<Int> = [3, 2, 0, 0, 0, 1, 5]

fn open_with(tolls: [Int], address: Str = "/") -> BrowserTab {
  tab = open_muted(address)
  tab.set_frame_rate(10)
  put_all(tab, tolls)
  tab
}

fn walk(tab: BrowserTab) -> Text {
  tab.click("Walk it")
  watch(tab)
}

test "he can't be sent until toll 1 is written on a bridge of the start" {
  tab = open_with([])
  tab.press("w")
  expect tab.is_disabled("Walk it") and is_gone(tab)
  tab.click("Pencil")
  put(tab, dock_eel, 1)
  expect tab.is_disabled("Walk it")
  tab.click("Pencil")
  put(tab, alder_brine, 1)
  tab.press("w")
  expect tab.is_disabled("Walk it") and is_gone(tab)
  put(tab, dock_eel, 1)
  tab.press("w")
  expect watch(tab) == "Dock Eel" and heading(tab) == "He’s on Eel. Where did he pay 2?"
}

test "the map shows what he has paid so far, until Escape" {
  tab = open_with(as_far_as_brine)
  expect walk(tab) == "Dock Eel Alder Brine"
  expect heading(tab) == "He’s on Brine. Where did he pay 4?"
  expect shown_tolls(tab) == [3, 2, 0, 0, 0, 1, 0] and text_of(tab, ".unpaid") == "5"
  expect text_of(tab, ".balanced .name") == "Alder Dock"
  expect [1, 4, 5].map(island => text_of(tab, "#island-{island} :is(.total, .rest)"))
    == ["14 11 left", "12 9 left", "11"]
  expect stands_clear_on(tab, "Brine")
  tab.press("escape")
  expect is_gone(tab) and shown_tolls(tab) == as_far_as_brine
  expect text_of(tab, "#island-4 .rest") == "4 left" and text_of(tab, "#island-5 .rest") == "6 left"
}

test "he takes half a second a bridge, and starts afresh if he's sent again" {
  tab = open_with(as_far_as_brine)
  tab.click("Walk it")
  wait(each(1s, 5s))
  tab.click("Walk it")
  for lit in ["", "1", "2 1", "3 2 1"] {
    expect text_of(tab, ".toll") == lit
    wait(500ms)
  }
}

test "he follows wrong tolls, and an island turns red as he leaves it short" {
  tab = open_with([0, 0, 0, 0, 3, 1, 2])
  tab.click("Walk it")
  expect tab.count(css(".wrong")) == 0
  expect watch(tab) == "Dock Eel Fen Coot" and text_of(tab, ".wrong .name") == "Fen"
  expect heading(tab) == "He’s on Coot. Where did he pay 4?"
}

test "he doesn't turn back for a toll, and red bridges stay red whether or not he's paid them" {
  tab = open_with([0, 2, 0, 3, 0, 1, 0])
  expect text_of(tab, ".gate.wrong") == "2"
  tab.click("Walk it")
  expect text_of(tab, ".gate.wrong.unlit") == "2"
  expect watch(tab) == "Dock Eel Alder" and text_of(tab, ".gate.wrong") == "2"
  expect heading(tab) == "He’s on Alder. Where did he pay 3?"
}

test "crossing every bridge solves nothing if the ledgers don't balance" {
  tab = open_with([3, 4, 7, 2, 6, 1, 5])
  expect walk(tab) == "Dock Eel Brine Alder Eel Fen Coot Brine"
  expect heading(tab) == "He’s on Brine, but the ledgers don’t balance."
  expect text_of(tab, ".wrong .name") == "Alder Brine"
  expect tab.count(css("#walker .jaunty")) == 1
  tab.click("Towns")
  expect text_of(tab, "#tally").starts_with("0 of 84 solved.")
}

test "he inks in no blot, though he has paid all the tolls of three" {
  tab = open_with(wearymouth_tolls.map(toll => toll % 13), address: "/?town=wearymouth")
  expect walk(tab) == "Gull Heron Eel Fen Ivy Heron Dock Alder Eel Brine Coot Fen Brine"
  expect tab.count(css(".blot")) == 4 and text_of(tab, ".total") == "44 13 22 30 9"
  expect tab.is_visible("Gull island, Start, smudged")
  expect heading(tab) == "He’s on Brine. Where did he pay 13?"
}

test "a screen reader is told where he is once he waits, and not before" {
  tab = open_with(as_far_as_brine)
  expect tab.count(css("#prompt [aria-live=polite]")) == 1 and announced(tab) == ""
  tab.click("Walk it")
  wait(1400ms)
  expect heading(tab) == "Following your tolls…" and announced(tab) == ""
  wait(300ms)
  expect announced(tab) == "He’s on Brine. Where did he pay 4?"
}

test "on a phone with less motion, he's there at once, and doesn't follow to another town" {
  set_time_limit(120s)
  tab = open_muted(capital)
  tab.resize(390, 844)
  tab.set_reduced_motion(true)
  tab.click("Gull–Kiln bridge, blank")
  for button in ["Toll 1", "Walk it"] { tab.click(button) }
  expect heading(tab) == "He’s on Gull. Where did he pay 2?" and stands_clear_on(tab, "Gull")
  expect not tab.overflows_horizontally(css("html"))
  expect tab.bounding_boxes(css(".tools button")).count(box => box.x + box.width <= 390.0) == 6
  for name in ["Pennyford", "Pinchbury"] {
    choose(tab, name)
    expect is_gone(tab)
  }

  expect tab.is_visible("Gull–Kiln bridge, toll 1")
}

test "How to play tells of the walk and its key" {
  tab = open_muted("/")
  tab.click("How to play")
  expect tab.has_text(css("dialog"), "press “Walk it”, or W.")
  tab.click(css("summary"))
  expect tab.has_text(css("dialog dl"), "Walk it")
}

test "picking a bridge as he walks ends the walk, which has cost no Undo and no star" {
  set_time_limit(120s)
  tab = open_with(as_far_as_brine)
  tab.click("Walk it")
  wait(1s)
  tab.click("Brine–Eel bridge, blank")
  expect is_gone(tab) and heading(tab) == "Toll for Brine–Eel"
  tab.click("Toll 4")
  expect shown_tolls(tab) == [3, 2, 0, 4, 0, 1, 5]
  tab.click("Undo")
  expect shown_tolls(tab) == as_far_as_brine
  tab.click("Undo")
  expect shown_tolls(tab) == [3, 2, 0, 0, 0, 1, 0]
  expect tab.is_visible("A hint costs this town’s star.")

  put_all(tab, [0, 0, 7, 4, 6, 0, 5])
  expect text_of(tab, "#speech").ends_with("Have a star, you miser.")
  expect his_island(tab) == "Dock" and text_of(tab, ".toll") == ""
  wait(20s)
  expect stands_clear_on(tab, "Brine")
}

type Ending = island | coin | arrow_key | escape | undo | redo | clear | troll | other_town

fn end_by(tab: BrowserTab, ending: Ending) {
  match ending {
    :island => tab.click(css("#island-2"))
    :coin => tab.click("Toll 4")
    :arrow_key => tab.press("right")
    :escape => tab.press("escape")
    :undo => tab.press("ctrl+z")
    :redo => tab.click("Redo")
    :clear => tab.click("Clear")
    :troll => tab.click(css("#ask"))
    :other_town => choose(tab, "Grumblewick")
  }
}

// Leaves a note, a debt, a hint, and something both to undo and to redo.
fn make_busy(tab: BrowserTab) {
  for button in ["Pencil", "Coot–Fen bridge, blank", "Toll 6", "Pencil"] { tab.click(button) }
  tab.press("h")
  put_all(tab, as_far_as_brine)
  put(tab, brine_eel, 4)
  tab.click("Undo")
}

test "whatever ends the walk leaves the page and the save as if he'd never set out" {
  set_time_limit(120s)
  ending = Ending.all[each(0..Ending.all.size)]
  twins = open_twins("/", frame_rate: 10)
  twins.in_both(make_busy)
  tab = twins.tab
  tab.click("Walk it")
  wait(each(700ms, 3s))
  expect not is_gone(tab)
  twins.in_both(either => end_by(either, ending))
  expect is_gone(tab)
  twins.expect_alike()
  wait(3s)
  expect is_gone(tab) and tab.stored(:unsent, "progress") is not none
}

test "he puts down a coin that's in hand, and walks on through whatever leaves the map alone" {
  tab = open_with(as_far_as_brine)
  for button in ["Toll 4", "Walk it", "Pencil", "Do the sums for me", "How to play", "Close"] {
    tab.click(button)
  }

  for key in ["5", "backspace", "ctrl+shift+z"] { tab.press(key) }
  expect watch(tab) == "Dock Eel Alder Brine" and tab.count(css(".coins [aria-pressed=true]")) == 0
}

test "Escape closes a dialog or a tooltip first, and leaves the walk going" {
  tab = open_with(as_far_as_brine)
  tab.click("Walk it")
  if each(false, true) { tab.click("How to play") } else { tab.hover("Sound") }
  wait(2s)
  cover = css("dialog, [role=tooltip]")
  expect tab.is_visible(cover)
  tab.press("escape")
  expect not tab.is_visible(cover) and his_island(tab) == "Brine"
  tab.press("escape")
  expect is_gone(tab)
}

test "another tab's walk doesn't disturb him, but its toll ends the walk, or starts the replay" {
  tab = open_with([3, 2, 0, 4, 6, 1, 5])
  other = open_tab("/")
  tab.click("Walk it")
  expect is_gone(other) and walk(other) == "Dock Eel Alder Brine Eel Fen Coot"
  expect his_island(tab) == "Coot"
  if each(false, true) {
    put(other, 2, 7)
    expect tab.is_visible("The ledger balances!") and his_island(tab) == "Dock"
  } else {
    put(other, 2, 1)
    expect is_gone(tab) and tab.is_disabled("Walk it")
  }
}
