// What Enter does, straight after a digit and at other times.
import random
import test_tabs { css }
import ./playing { open_muted, press_all, put, put_all, shown_tolls, text_of, village }
import ./twins { open_twins }

with test_tabs

test "Enter after a toll or a note doesn't press the button that was last clicked" {
  tab = open_muted(village)
  put(tab, 0, 12)
  tab.click("Alder–Dock bridge, blank")
  tab.press("9")
  tab.click("Undo")
  press_all(tab, "1 3 enter")
  expect shown_tolls(tab)[..2] == [12, 13]

  for control in ["Clear", "Alder–Brine bridge, blank", "Pencil"] { tab.click(control) }
  press_all(tab, "1 enter 5 enter 6")
  expect text_of(tab, ".notes") == "1 5 6" and tab.attribute("Pencil", "aria-pressed") == "true"
  press_all(tab, "tab tab enter")
  expect tab.is_focused("Undo") and text_of(tab, ".notes") == "1 5"
}

test "Enter after the toll that solves the town leaves the replay playing, even if it's held" {
  tab = open_muted("/")
  put_all(tab, [3, 2, 7, 4, 6, 1])
  tab.click("Eel–Fen bridge, blank")
  tab.press("5")
  tab.key_down("enter")
  expect tab.is_visible("Pause")
  tab.key_repeat("enter")
  tab.key_up("enter")
  expect tab.is_visible("Pause")
  tab.press("enter")
  expect tab.is_visible("Play")
}

const controls: List<Text> = [
  "Pencil", "Erase", "Undo", "Undo", "Redo", "Clear", "Walk it", css("#ask"), css("#coin-7"),
  css("#bridge-0"), css("#bridge-0"), css("#bridge-1"), css("#bridge-5"), css("#bridge-5"),
]

const other_keys: List<Text> = ["tab", "shift+tab", "right", "p", "ctrl+z", "backspace"]
const numbers: List<Text> = ["9", "4", "1", "1 3", "1 5", "0"]

// Hiding the twin finishes a number and does nothing else, and Space presses what has the focus.
test "whatever has the focus, Enter finishes a number that's just been typed, or else presses it" {
  set_time_limit(120s)
  twins = open_twins(village, frame_rate: 1)
  (tab, twin) = (twins.tab, twins.twin)
  var rng = random.new(each(0..4)), follows_digit = false
  for _ in 0..120 {
    match rng.below(7) {
      0 | 1 => {
        control = controls[rng.below(controls.size)]
        if tab.is_disabled(control) { continue }
        twins.click(control)
        follows_digit = false
      }
      2 => {
        key = other_keys[rng.below(other_keys.size)]
        twins.in_both(either => either.press(key))
        follows_digit = false
      }
      3 | 4 => {
        follows_digit = tab.count(css(".gate[aria-pressed=true]")) > 0
        digits = numbers[rng.below(numbers.size)]
        twins.in_both(either => press_all(either, digits))
      }
      else => {
        if follows_digit or tab.count(css(".typed")) > 0 {
          twin.hide()
          twin.show()
        } else if twin.count(css("input:focus")) == 0 {
          twin.press("space")
        }

        tab.press("enter")
        follows_digit = false
      }
    }

    twins.expect_alike()
  }
}
