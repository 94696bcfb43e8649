// What the second half of a double click does.
import random
import test_tabs { css }
import ./playing { heading, open_muted, pennyford_tolls, put_all, shown_tolls, text_of }
import ./twins { Twins, open_twins }

with test_tabs

test "a double click on the second pick starts no new move" {
  tab = open_muted("/")
  tab.click("Dock–Eel bridge, blank")
  tab.double_click(css("#coin-1"))
  expect heading(tab) == "Pick a bridge, then its toll"
  tab.click("Toll 2")
  tab.double_click(css("#bridge-1"))
  for control in ["Toll 3", "Alder–Brine bridge, blank"] { tab.click(control) }
  expect shown_tolls(tab) == [3, 2, 0, 0, 0, 1, 0]
  for _ in 0..3 { tab.click("Undo") }
  expect shown_tolls(tab) == [0, 0, 0, 0, 0, 0, 0] and tab.is_disabled("Undo")
}

test "a double click on Undo still undoes two moves" {
  tab = open_muted("/")
  put_all(tab, [3, 2, 7])
  tab.double_click("Undo")
  expect shown_tolls(tab)[..3] == [3, 0, 0]
}

// The twin gets just one click.
fn double_click(twins: Twins, control: Str) {
  twins.tab.double_click(control)
  twins.twin.click(control)
  twins.expect_alike()
}

fn put_by_double_clicks(twins: Twins, bridge: Int, toll: Int, is_coin_first: Bool) {
  var picks = [css("#bridge-{bridge}"), css("#coin-{toll}")]
  if is_coin_first { picks.reverse() }
  for pick in picks { double_click(twins, pick) }
}

test "a double click does what one click does, even if the page moves between its halves" {
  set_time_limit(120s)
  (seed, size) = each((0, (1280, 800)), (1, (844, 390)), (2, (375, 553)), (3, (900, 600)))
  twins = open_twins("/", frame_rate: 1, size: size)
  var rng = random.new(seed)
  for _ in 0..16 {
    match rng.below(6) {
      0 => twins.click("Pencil")
      1 => double_click(twins, css("#island-{rng.below(6)}"))
      2 | 3 => double_click(twins, css("#bridge-{rng.below(7)}"))
      else => double_click(twins, css("#coin-{1 + rng.below(7)}"))
    }
  }

  if twins.tab.attribute("Pencil", "aria-pressed") == "true" { twins.click("Pencil") }
  double_click(twins, css("#island-0"))
  for bridge, toll in pennyford_tolls { put_by_double_clicks(twins, bridge, toll, rng.chance(0.5)) }
  expect twins.tab.is_focused("Pause")
  double_click(twins, "Solve it again")
  twins.click("Undo")
  double_click(twins, "Next town")
  twins.click("Towns")
  double_click(twins, css(".place[data-tip=Farthingmarsh]"))
}

// The words here are short enough that the button stays under the pointer.
test "a double click on Write it in doesn't buy the next hint" {
  tab = open_muted("/")
  for button in ["Buy a hint for 1 coin", "Tell me more"] { tab.click(button) }
  tab.double_click("Write it in")
  expect shown_tolls(tab)[5] == 1 and text_of(tab, "#debt") == "You owe 1 coin"
}

fn coins_in(words: Str) -> Int { words.split(' ').list().sum(word => word.to_int() else 0) }

// Where the second click lands depends on the length of the troll's words, so this tries each hint.
test "a double click costs just the price that showed when it began" {
  set_time_limit(120s)
  tab = open_muted("/")
  put_all(tab, [2, 1])
  stage = each(0..=2)
  while text_of(tab, "#count") != "6 of 7 placed" {
    for _ in 0..stage { tab.press("h") }
    (price, debt) = (coins_in(text_of(tab, "#ask")), coins_in(text_of(tab, "#debt")))
    tab.double_click(css("#ask"))
    expect coins_in(text_of(tab, "#debt")) == debt + price
    while not text_of(tab, "#ask").starts_with("Buy") { tab.press("h") }
  }
}
