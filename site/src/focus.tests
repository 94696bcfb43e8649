// What the focus picks, and that it stays in sight. Pennyford's map is drawn in playing.tests.
import random
import test_tabs { BrowserTab, css, wait }
import ./playing {
  come_back, heading, open_muted, open_saved, press_all, put, shown_tolls, text_of,
}

with test_tabs

const nothing_picked = "Pick a bridge, then its toll"

test "coming back to the tab, or dismissing a notice, picks no bridge for the next coin" {
  tab = open_saved(`{"towns":{"Grumblewick":{"tolls":"x"}}}`)
  for control in ["Toll 1", "Dock–Eel bridge, blank"] { tab.click(control) }
  if each(false, true) { come_back(tab) } else { tab.click("Dismiss") }
  expect heading(tab) == nothing_picked
  for control in ["Toll 2", "Alder–Eel bridge, blank"] { tab.click(control) }
  expect shown_tolls(tab) == [0, 2, 0, 0, 0, 1, 0]
}

test "coming back to the tab leaves a trial walk going, and Tab ends it" {
  tab = open_muted("/")
  tab.click("Dock–Eel bridge, blank")
  for key in ["1", "w"] { tab.press(key) }
  wait(1s)
  come_back(tab)
  expect heading(tab) == "He’s on Eel. Where did he pay 2?"
  expect text_of(tab, ".underfoot .name") == "Eel"
  tab.press("tab")
  expect heading(tab) == "Toll for Eel–Fen" and tab.count(css("#walker")) == 0
}

test "Tab picks the bridge that last had the focus, after a click on the page's title" {
  tab = open_muted("/")
  for control in ["Toll 3", "Alder–Brine bridge, blank", css("h1")] { tab.click(control) }
  while not tab.is_focused(css("#bridge-0")) { tab.press("tab") }
  expect heading(tab) == "Toll for Alder–Brine"
}

test "a coin that's in hand can be carried to a bridge by Tab" {
  tab = open_muted("/")
  tab.click("Toll 2")
  tab.focus(css("#bridge-0"))
  press_all(tab, "tab enter")
  expect shown_tolls(tab)[..2] == [0, 2]
}

test "in a narrow window, the map covers no control that has the focus" {
  set_time_limit(120s)
  tab = open_muted("/?town={each("pennyford", "groatmere")}")
  tab.resize(each(360, 480), 740)
  press_all(tab, "h h right")
  tab.focus("Do the sums for me")
  coins = List.filled_by(tab.count(css(".gate")), index => "Toll {index + 1}")
  for control in (coins + ["Pencil", "Write it in"]).reversed() {
    tab.press("shift+tab")
    expect tab.is_focused(control)
    expect not tab.bounding_box(control).overlaps(tab.bounding_box(css(".river")))
  }
}

const clicks: List<Text> = [
  "#bridge-0", "#bridge-1", "#bridge-5", "#bridge-5", "#island-4", "#coin-1", "#coin-1", "#coin-2",
  ".tools button:first-child", "[role=switch]",
]

const focus_keys: List<Text> = ["tab", "tab", "shift+tab", "shift+tab", "left", "right", "up"]
const other_keys: List<Text> = ["1", "2", "w", "w", "escape", "escape", "h", "ctrl+z"]

// All that the next click or key would act on.
fn state_of_play(tab: BrowserTab) -> List<Text> {
  ["#prompt", ".map [aria-pressed=true]", ".gate", ".underfoot"].map(part => text_of(tab, part))
}

// Damage to another town's record brings up a notice, and leaves this town alone.
fn raise_notice(tab: BrowserTab, town: Str) {
  saved = tab.stored(:unsent, "progress") else panic("nothing has been saved")
  tab.store(:unsent, "progress", saved.replace(`"towns":{`, `"towns":{"` + town + `":7,`))
  tab.store(:unsent, "progress", saved)
}

type Aside = other_tab | notice | notices | notices_by_key

fn step_aside(tab: BrowserTab, aside: Aside) {
  if aside == :other_tab { return come_back(tab) }
  raise_notice(tab, "Grumblewick")
  if aside != :notice { raise_notice(tab, "Muddlemere") }
  if aside == :notices_by_key { tab.press_in(css(".toast:first-child button"), "enter") }
  expect tab.is_visible("Dismiss")
  while tab.is_visible("Dismiss") { tab.click(css(".toast:last-child button")) }
}

test "whatever has been played, what's picked follows Tab and the arrows, and outlasts any aside" {
  set_time_limit(120s)
  tab = open_muted("/")
  tab.set_frame_rate(4)
  put(tab, 5, 1)
  var rng = random.new(each(0..6))
  for _ in 0..40 {
    match rng.below(3) {
      0 => tab.click(css(clicks[rng.below(clicks.size)]))
      1 => tab.press(other_keys[rng.below(other_keys.size)])
      else => {
        tab.press(focus_keys[rng.below(focus_keys.size)])
        has_coin = tab.count(css(".coins [aria-pressed=true]")) > 0
        expect has_coin or tab.count(css(".map :focus[aria-pressed=false]")) == 0
      }
    }

    while tab.count(css(".playing")) > 0 { wait(1s) }
    before = state_of_play(tab)
    step_aside(tab, Aside.all[rng.below(Aside.all.size)])
    expect state_of_play(tab) == before
  }
}
