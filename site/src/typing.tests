// What's typed is kept, unless the player cancels, replaces or mistypes it, or is told.
import random
import test_tabs { BrowserTab, css, open_tab }
import ./playing {
  capital, choose, come_back, dropped_move, heading, open_muted, press_all, put, shown_tolls,
  text_of, village,
}
import ./work { Work }

with test_tabs

test "a half-typed note is kept when a coin is clicked, as a step of its own" {
  tab = open_muted(village)
  for control in ["Pencil", "Alder–Brine bridge, blank"] { tab.click(control) }
  tab.press("1")
  tab.click("Toll 5")
  expect tab.is_visible("Alder–Brine bridge, maybe 1 or 5")
  tab.click("Undo")
  expect tab.is_visible("Alder–Brine bridge, maybe 1")
}

test "a coin replaces a half-typed toll, or a half-typed note of its own number, in one step" {
  tab = open_muted(village)
  tab.click("Alder–Brine bridge, blank")
  tab.press("1")
  tab.click("Toll 5")
  expect tab.is_visible("Alder–Brine bridge, toll 5")
  tab.click("Undo")
  expect text_of(tab, ".gate text") == "" and tab.is_disabled("Undo")

  for control in ["Pencil", "Alder–Brine bridge, blank"] { tab.click(control) }
  tab.press("1")
  tab.click("Toll 1")
  expect tab.is_visible("Alder–Brine bridge, maybe 1")
  tab.click("Undo")
  expect text_of(tab, ".gate text") == "" and tab.is_disabled("Undo")
}

test "two digits that make no toll are two notes, but no toll" {
  tab = open_muted(capital)
  for control in ["Pencil", "Alder–Brine bridge, blank"] { tab.click(control) }
  press_all(tab, "3 4 5")
  tab.click("Alder–Eel bridge, blank")
  press_all(tab, "3 1 2")
  for control in ["Pencil", "Brine–Coot bridge, blank"] { tab.click(control) }
  press_all(tab, "3 4")
  expect text_of(tab, "#bridge-0 text") == "3 4 5" and text_of(tab, "#bridge-1 text") == "3 12"
  expect text_of(tab, "#bridge-2 text") == "" and text_of(tab, "#count") == "0 of 30 placed"
}

test "Redo with nothing to redo leaves a half-typed number alone" {
  tab = open_muted(capital)
  tab.click("Alder–Brine bridge, blank")
  press_all(tab, "2 ctrl+shift+z 7")
  expect shown_tolls(tab)[0] == 27
}

test "Redo cancels a half-typed number, and a zero counts only as the second digit of a toll" {
  tab = open_muted(capital)
  put(tab, 1, 9)
  for control in ["Undo", "Alder–Brine bridge, blank"] { tab.click(control) }
  press_all(tab, "2 ctrl+shift+z 7")
  expect tab.is_visible("Alder–Eel bridge, toll 9") and tab.is_visible("Alder–Brine bridge, toll 7")

  for control in ["Pencil", "Brine–Coot bridge, blank"] { tab.click(control) }
  press_all(tab, "0 3 0 4 0")
  expect tab.is_visible("Brine–Coot bridge, maybe 4 or 30")
  expect heading(tab) == "Notes for Brine–Coot"
}

test "a window says so when another's toll costs it a half-typed one" {
  (first, second) = (open_muted(village), open_tab(village))
  first.click("Alder–Brine bridge, blank")
  first.press("1")
  put(second, 3, 5)
  expect text_of(first, ".gate text") == "5" and text_of(second, ".gate text") == "5"
  expect first.is_visible(dropped_move) and second.count(css(".toast")) == 0
}

test "a half-typed number outlasts another window's hint, and its work in another town" {
  (first, second) = (open_muted(village), open_tab(village))
  first.click("Alder–Brine bridge, blank")
  first.press("1")
  second.click("Buy a hint for 1 coin")
  choose(second, "Pennyford")
  put(second, 5, 1)
  expect heading(first) == "Another digit, or Enter for 1"
  expect text_of(first, "#debt") == "You owe 1 coin"
  first.press("3")
  expect shown_tolls(first)[0] == 13 and second.is_visible("Dock–Eel bridge, toll 1")
  expect first.count(css(".toast")) == 0 and second.count(css(".toast")) == 0
}

// A plain model of what becomes of each digit, by README.md.
data Model {
  work: Work,
  past: List<Work> = [],
  future: List<Work> = [],
  bridge: Int? = none,
  half: Int? = none,
  is_penciling: Bool = false,
}

fn Model.change_to(edit self, work: Work) {
  if work == @work { return }
  @past.push(@work)
  @future.clear()
  @work = work
}

fn Model.keep(edit self, toll: Int) {
  bridge = @bridge else panic("a number needs a bridge")
  var work = copy @work
  if @is_penciling { work.pencil(bridge, toll) } else { work.write(bridge, toll) }
  @change_to(work)
}

fn Model.finish(edit self) {
  if @half.take() is some(toll) { @keep(toll) }
}

fn Model.type_digit(edit self, digit: Int) {
  last_toll = @work.notes.size
  if @half.take() is some(first) {
    if first * 10 + digit <= last_toll { return @keep(first * 10 + digit) }
    if not @is_penciling { return }
    @keep(first)
  }

  if digit * 10 > last_toll { @keep(digit) } else if digit > 0 { @half = digit }
}

fn Model.click_coin(edit self, toll: Int) {
  if @half.take() is some(first) and @is_penciling and first != toll { @keep(first) }
  @keep(toll)
  if not @is_penciling { @bridge = none }
}

fn Model.undo(edit self) {
  if @half.take() is not none { return }
  if @past.pop() is some(work) { @future.push(replace(edit @work, work)) }
}

fn Model.redo(edit self) {
  work = @future.pop() else return
  @half = none
  @past.push(replace(edit @work, work))
}

fn Model.expect_on(self, tab: BrowserTab) {
  for bridge in 0..3 {
    toll = @work.sheet.tolls[bridge]
    numbers = if toll is some(written) { [written].list() } else { @work.notes[bridge].sorted() }
    if @bridge == bridge and @half is some(first) {
      expect text_of(tab, "#bridge-{bridge} .typed") == "{first}_"
    } else {
      expect text_of(tab, "#bridge-{bridge} text") == numbers.map(number => "{number}").join(" ")
      expect tab.count(css("#bridge-{bridge} .toll")) == (if toll is none { 0 } else { 1 })
    }
  }
}

type Deed = digit | coin | bridge | pencil | escape | undo | redo | leave | other_window

const odds: List<Deed> = [
  :digit, :digit, :digit, :digit, :digit, :digit, :digit, :digit, :coin, :coin, :bridge, :pencil,
  :escape, :undo, :undo, :redo, :redo, :leave, :other_window,
]

// The low digits can begin a longer number, so they come up most.
const digits: List<Int> = [0, 1, 1, 1, 1, 2, 2, 3, 3, 4, 9]

test "whatever follows a digit, it's kept unless it's canceled, replaced, mistyped or reported" {
  set_time_limit(120s)
  (address, count) = each((village, 13), (capital, 30))
  (tab, other) = (open_muted(address), open_tab(address))
  var rng = random.new(each(0..3)), model = Model { work: Work(count) }
  for _ in 0..150 {
    deed = if model.bridge is none { Deed.bridge } else { odds[rng.below(odds.size)] }
    (bridge, digit) = (rng.below(3), digits[rng.below(digits.size)])
    is_told = deed == :other_window and model.half is not none
    match deed {
      :digit => {
        tab.press("{digit}")
        model.type_digit(digit)
      }
      :coin => {
        tab.click(css("#coin-{digit + 1}"))
        model.click_coin(digit + 1)
      }
      :bridge => {
        tab.click(css("#bridge-{bridge}"))
        model.finish()
        model.bridge = bridge
      }
      :pencil => {
        tab.click("Pencil")
        model.finish()
        model.is_penciling = not model.is_penciling
      }
      :escape => {
        tab.press("escape")
        model = Model { ..model, bridge: none, half: none }
      }
      :undo => {
        tab.press("ctrl+z")
        model.undo()
      }
      :redo => {
        tab.press("ctrl+shift+z")
        model.redo()
      }
      :leave => {
        come_back(tab)
        model.finish()
      }
      :other_window => {
        toll = (model.work.sheet.tolls[bridge] else 0) % count + 1
        put(other, bridge, toll)
        model.work.write(bridge, toll)
        model = Model { work: model.work, is_penciling: model.is_penciling }
      }
    }

    model.expect_on(tab)
    expect tab.is_visible(dropped_move) == is_told and not other.is_visible(dropped_move)
    if is_told { tab.click("Dismiss") }
  }
}
