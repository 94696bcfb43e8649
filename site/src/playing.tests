// Steps that the page tests share. The page opens in Pennyford, where the walk goes from Dock to
// Brine.
//
//     Alder 5 -3- Brine 14 -7- Coot 13
//              2      4           6
//      Dock 1 -1-  Eel 12  -5- Fen 11
import test_tabs { BrowserTab, TabStorageArea, css, open_blank_tab, wait }

pub const pennyford_tolls: List<Int> = [3, 2, 7, 4, 6, 1, 5]

// Pennyford's bridges.
pub const alder_brine = 0
pub const alder_eel = 1
pub const brine_coot = 2
pub const brine_eel = 3
pub const coot_fen = 4
pub const dock_eel = 5
pub const eel_fen = 6

// They have 13 and 30 bridges, so a typed 1 may be half of a toll.
pub const village = "/?town=farthingmarsh"
pub const capital = "/?town=pinchbury"

pub const dropped_move = "Another tab had saved newer work, so your last move wasn’t kept."

// A test that makes a sound has to run in Chromium, which is much slower. So most are muted.
// The size and the frame rate are set before the page loads.
pub fn open_muted(
  address: Str,
  size: (Int, Int)? = none,
  frame_rate: Int? = none,
  browser: Str = "tab",
) -> BrowserTab {
  tab = open_blank_tab(browser: browser)
  if size is some((width, height)) { tab.resize(width, height) }
  if frame_rate is some(rate) { tab.set_frame_rate(rate) }
  tab.visit(address)
  tab.click("Sound")
  tab
}

// An area's keys are known only to a page that's open, so this loads it twice. Earlier releases
// saved in `:local`.
pub fn open_saved(saved: Str, area: TabStorageArea = :unsent, address: Str = "/") -> BrowserTab {
  tab = open_muted(address)
  tab.store(area, "progress", saved, is_heard: false)
  tab.reload()
  tab
}

// A tab that's frozen, or is waiting behind the Back button, may not hear of another's save.
pub fn miss_a_save(tab: BrowserTab, saved: Str) {
  tab.store(:unsent, "progress", saved, is_heard: false)
}

pub fn choose(tab: BrowserTab, name: Str) {
  tab.click("Towns")
  tab.click(css(".place[data-tip={name}]"))
}

// A real browser gives the focus back as well, which `show` doesn't. test/returning.py uses one.
pub fn come_back(tab: BrowserTab) {
  tab.hide()
  tab.show()
  if tab.count(css(".map :focus")) > 0 { tab.fire_event(css(".map :focus"), "focus") }
}

pub type Interruption = reload | other_address | other_town | same_town

// Each begins and ends in the village.
pub fn interrupt(tab: BrowserTab, interruption: Interruption) {
  match interruption {
    :reload => tab.reload()
    :other_address => for address in ["/?town=pennyford", village] { tab.visit(address) }
    :other_town => for name in ["Pennyford", "Farthingmarsh"] { choose(tab, name) }
    :same_town => choose(tab, "Farthingmarsh")
  }
}

pub fn erase(tab: BrowserTab, bridge: Int) {
  tab.click(css("#bridge-{bridge}"))
  tab.press("backspace")
}

pub fn press_all(tab: BrowserTab, keys: Str) {
  for key in keys.split(' ') { tab.press(key) }
}

pub fn put(tab: BrowserTab, bridge: Int, toll: Int) {
  tab.click(css("#bridge-{bridge}"))
  tab.click(css("#coin-{toll}"))
}

// A zero leaves its bridge alone.
pub fn put_all(tab: BrowserTab, tolls: [Int]) {
  for bridge, toll in tolls {
    if toll > 0 { put(tab, bridge, toll) }
  }
}

// The toll that shows on each bridge, or a zero if it's blank.
pub fn shown_tolls(tab: BrowserTab) -> List<Int> {
  var tolls = List<Int>()
  for bridge in 0..tab.count(css(".gate")) {
    tolls.push(text_of(tab, "#bridge-{bridge} .toll").to_int() else 0)
  }

  tolls
}

pub fn text_of(tab: BrowserTab, selector: Str) -> Text { tab.texts(css(selector)).join(" ") }

// The heading over the coins.
pub fn heading(tab: BrowserTab) -> Text { text_of(tab, "#prompt") }

// The part of the heading that a screen reader hears.
pub fn announced(tab: BrowserTab) -> Text { text_of(tab, "#prompt [aria-live=polite]") }

pub fn his_island(tab: BrowserTab) -> Text { text_of(tab, ".underfoot .name") }

// Follows him until he waits, and returns the islands that he was on.
pub fn watch(tab: BrowserTab) -> Text {
  var seen: List<Text> = [his_island(tab)]
  while tab.count(css("#walker .walking")) > 0 {
    wait(100ms)
    if seen.last() != his_island(tab) { seen.push(his_island(tab)) }
  }

  seen.join(" ")
}

// Whether the peddler, and every sign of his walk, is off the page.
pub fn is_gone(tab: BrowserTab) -> Bool {
  tab.count(css("#walker, .underfoot, .unpaid")) == 0 and announced(tab) == ""
}

// Whether he's on this island, and hides or fades none of the map's writing.
pub fn stands_clear_on(tab: BrowserTab, name: Str) -> Bool {
  // This ends his step aside, which is a transition, so that no test has to wait for it.
  tab.set_reduced_motion(true)
  parts = tab.bounding_boxes(css("#walker :is(path, rect, circle)"))
  writing = tab.bounding_boxes(css(".map text, .map .mark, .map .stain"))
  ring = tab.bounding_box(css(".underfoot .ring"))
  text_of(tab, ".underfoot .name") == name
    and tab.count(css(".playing .underfoot")) == 0
    and parts.any(part => part.overlaps(ring))
    and not parts.any(part => writing.any(box => box.overlaps(part)))
}
