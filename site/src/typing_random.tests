// Random typing, against a plain model, and against a twin tab in which Enter is never pressed.
import random
import test_tabs { BrowserTab, css, open_tab }
import ./playing { capital, come_back, dropped_move, open_muted, press_all, put, text_of, village }
import ./twins { open_twins }
import ./work { Work }

with test_tabs

// A plain model of what becomes of each digit, by README.md.
data Model {
  work: Work,
  past: List<Work> = [],
  future: List<Work> = [],
  bridge: Int? = none,
  half: Int? = none,
  is_penciling: Bool = false,
}

fn Model.change_to(edit self, work: Work) {
  if work == @work { return }
  @past.push(@work)
  @future.clear()
  @work = work
}

fn Model.keep(edit self, toll: Int) {
  bridge = @bridge else panic("a number needs a bridge")
  var work = copy @work
  if @is_penciling { work.pencil(bridge, toll) } else { work.write(bridge, toll) }
  @change_to(work)
}

fn Model.finish(edit self) {
  if @half.take() is some(toll) { @keep(toll) }
}

fn Model.type_digit(edit self, digit: Int) {
  last_toll = @work.notes.size
  if @half.take() is some(first) {
    if first * 10 + digit <= last_toll { return @keep(first * 10 + digit) }
    if not @is_penciling { return }
    @keep(first)
  }

  if digit * 10 > last_toll { @keep(digit) } else if digit > 0 { @half = digit }
}

fn Model.click_coin(edit self, toll: Int) {
  if @half.take() is some(first) and @is_penciling and first != toll { @keep(first) }
  @keep(toll)
  if not @is_penciling { @bridge = none }
}

fn Model.undo(edit self) {
  if @half.take() is not none { return }
  if @past.pop() is some(work) { @future.push(replace(edit @work, work)) }
}

fn Model.redo(edit self) {
  work = @future.pop() else return
  @half = none
  @past.push(replace(edit @work, work))
}

fn Model.expect_on(self, tab: BrowserTab) {
  for bridge in 0..3 {
    toll = @work.sheet.tolls[bridge]
    numbers = if toll is some(written) { [written].list() } else { @work.notes[bridge].sorted() }
    if @bridge == bridge and @half is some(first) {
      expect text_of(tab, "#bridge-{bridge} .typed") == "{first}_"
    } else {
      expect text_of(tab, "#bridge-{bridge} text") == numbers.map(number => "{number}").join(" ")
      expect tab.count(css("#bridge-{bridge} .toll")) == (if toll is none { 0 } else { 1 })
    }
  }
}

type Deed = digit | coin | bridge | pencil | escape | undo | redo | leave | other_window

const odds: List<Deed> = [
  :digit, :digit, :digit, :digit, :digit, :digit, :digit, :digit, :coin, :coin, :bridge, :pencil,
  :escape, :undo, :undo, :redo, :redo, :leave, :other_window,
]

// The low digits can begin a longer number, so they come up most.
const digits: List<Int> = [0, 1, 1, 1, 1, 2, 2, 3, 3, 4, 9]

test "whatever follows a digit, it's kept unless it's canceled, replaced, mistyped or reported" {
  set_time_limit(120s)
  (address, count) = each((village, 13), (capital, 30))
  (tab, other) = (open_muted(address), open_tab(address))
  var rng = random.new(each(0..3)), model = Model { work: Work(count) }
  for _ in 0..150 {
    deed = if model.bridge is none { Deed.bridge } else { odds[rng.below(odds.size)] }
    (bridge, digit) = (rng.below(3), digits[rng.below(digits.size)])
    is_told = deed == :other_window and model.half is not none
    match deed {
      :digit => {
        tab.press("{digit}")
        model.type_digit(digit)
      }
      :coin => {
        tab.click(css("#coin-{digit + 1}"))
        model.click_coin(digit + 1)
      }
      :bridge => {
        tab.click(css("#bridge-{bridge}"))
        model.finish()
        model.bridge = bridge
      }
      :pencil => {
        tab.click("Pencil")
        model.finish()
        model.is_penciling = not model.is_penciling
      }
      :escape => {
        tab.press("escape")
        model = Model { ..model, bridge: none, half: none }
      }
      :undo => {
        tab.press("ctrl+z")
        model.undo()
      }
      :redo => {
        tab.press("ctrl+shift+z")
        model.redo()
      }
      :leave => {
        come_back(tab)
        model.finish()
      }
      :other_window => {
        toll = (model.work.sheet.tolls[bridge] else 0) % count + 1
        put(other, bridge, toll)
        model.work.write(bridge, toll)
        model = Model { work: model.work, is_penciling: model.is_penciling }
      }
    }

    model.expect_on(tab)
    expect tab.is_visible(dropped_move) == is_told and not other.is_visible(dropped_move)
    if is_told { tab.click("Dismiss") }
  }
}

const controls: List<Text> = [
  "Pencil", "Erase", "Undo", "Undo", "Redo", "Clear", "Walk it", css("#ask"), css("#coin-7"),
  css("#bridge-0"), css("#bridge-0"), css("#bridge-1"), css("#bridge-5"), css("#bridge-5"),
]

const other_keys: List<Text> = ["tab", "shift+tab", "right", "p", "ctrl+z", "backspace"]
const typings: List<Text> = ["9", "4", "1", "1 3", "1 5", "0"]

// Hiding the twin finishes a number and does nothing else, and Space presses what has the focus.
test "whatever has the focus, Enter finishes a number that's just been typed, or else presses it" {
  set_time_limit(120s)
  twins = open_twins(village, frame_rate: 1)
  (tab, twin) = (twins.tab, twins.twin)
  var rng = random.new(each(0..4)), follows_digit = false
  for _ in 0..120 {
    match rng.below(7) {
      0 | 1 => {
        control = controls[rng.below(controls.size)]
        if tab.is_disabled(control) { continue }
        twins.click(control)
        follows_digit = false
      }
      2 => {
        key = other_keys[rng.below(other_keys.size)]
        twins.in_both(either => either.press(key))
        follows_digit = false
      }
      3 | 4 => {
        follows_digit = tab.count(css(".gate[aria-pressed=true]")) > 0
        keys = typings[rng.below(typings.size)]
        twins.in_both(either => press_all(either, keys))
      }
      else => {
        if follows_digit or tab.count(css(".typed")) > 0 {
          twin.hide()
          twin.show()
        } else if twin.count(css("input:focus")) == 0 {
          twin.press("space")
        }

        tab.press("enter")
        follows_digit = false
      }
    }

    twins.expect_alike()
  }
}
