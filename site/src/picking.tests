// Only the player picks things. Pennyford's map is drawn in playing.tests.
import test_tabs { BrowserTab, css, wait }
import ./playing { come_back, open_muted, open_saved, shown_tolls, text_of }

with test_tabs

const nothing_picked = "Pick a bridge, then its toll"

fn heading(tab: BrowserTab) -> Text { text_of(tab, "#prompt") }

test "coming back to the tab, or dismissing a notice, picks no bridge for the next coin" {
  tab = open_saved(`{"towns":{"Grumblewick":{"tolls":"x"}}}`)
  for control in ["Toll 1", "Dock–Eel bridge, blank"] { tab.click(control) }
  if each(false, true) { come_back(tab) } else { tab.click("Dismiss") }
  expect heading(tab) == nothing_picked
  for control in ["Toll 2", "Alder–Eel bridge, blank"] { tab.click(control) }
  expect shown_tolls(tab) == [0, 2, 0, 0, 0, 1, 0]
}

test "coming back to the tab leaves a trial walk going, and Tab ends it" {
  tab = open_muted("/")
  tab.click("Dock–Eel bridge, blank")
  for key in ["1", "w"] { tab.press(key) }
  wait(1s)
  come_back(tab)
  expect heading(tab) == "He’s on Eel. Where did he pay 2?"
  expect text_of(tab, ".underfoot .name") == "Eel"
  tab.press("tab")
  expect heading(tab) == "Toll for Eel–Fen" and tab.count(css("#walker")) == 0
}
