// A double click counts as one click.
import random
import test_tabs { BrowserTab, css }
import ./playing { heading, open_muted, pennyford_tolls, put_all, shown_tolls }

with test_tabs

test "a double click on the second pick starts no new move" {
  tab = open_muted("/")
  tab.click("Dock–Eel bridge, blank")
  tab.double_click(css("#coin-1"))
  expect heading(tab) == "Pick a bridge, then its toll"
  tab.click("Toll 2")
  tab.double_click(css("#bridge-1"))
  for control in ["Toll 3", "Alder–Brine bridge, blank"] { tab.click(control) }
  expect shown_tolls(tab) == [3, 2, 0, 0, 0, 1, 0]
  for _ in 0..3 { tab.click("Undo") }
  expect shown_tolls(tab) == [0, 0, 0, 0, 0, 0, 0] and tab.is_disabled("Undo")
}

test "a double click on Undo still undoes two moves" {
  tab = open_muted("/")
  put_all(tab, [3, 2, 7])
  tab.double_click("Undo")
  expect shown_tolls(tab)[..3] == [3, 0, 0]
}

// A tab that's double-clicked in, and a twin that gets one click each time.
data Twins { tab: BrowserTab, twin: BrowserTab }

fn all_about(tab: BrowserTab) -> (Text, Text?) { (tab.screen(), tab.stored(:unsent, "progress")) }

fn Twins.click(self, control: Str) {
  for either in [@tab, @twin] { either.click(control) }
}

fn Twins.double_click(self, control: Str) {
  @tab.double_click(control)
  @twin.click(control)
  expect all_about(@tab) == all_about(@twin)
}

fn Twins.put(self, bridge: Int, toll: Int, is_coin_first: Bool) {
  var picks = [css("#bridge-{bridge}"), css("#coin-{toll}")]
  if is_coin_first { picks.reverse() }
  for pick in picks { @double_click(pick) }
}

test "a double click does what one click does, even if the page moves between its halves" {
  set_time_limit(120s)
  (seed, size) = each((0, (1280, 800)), (1, (844, 390)), (2, (375, 553)), (3, (900, 600)))
  twins = Twins {
    tab: open_muted("/", size: size, frame_rate: 1, browser: "one"),
    twin: open_muted("/", size: size, frame_rate: 1, browser: "other"),
  }

  var rng = random.new(seed)
  for _ in 0..16 {
    match rng.below(6) {
      0 => twins.click("Pencil")
      1 => twins.double_click(css("#island-{rng.below(6)}"))
      2 | 3 => twins.double_click(css("#bridge-{rng.below(7)}"))
      else => twins.double_click(css("#coin-{1 + rng.below(7)}"))
    }
  }

  if twins.tab.attribute("Pencil", "aria-pressed") == "true" { twins.click("Pencil") }
  twins.double_click(css("#island-0"))
  for bridge, toll in pennyford_tolls { twins.put(bridge, toll, rng.chance(0.5)) }
  expect twins.tab.is_focused("Pause")
  twins.double_click("Solve it again")
  twins.click("Undo")
  twins.double_click("Next town")
  twins.click("Towns")
  twins.double_click(css(".place[data-tip=Farthingmarsh]"))
}
