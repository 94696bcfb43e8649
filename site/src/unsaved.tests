// A tab says so whenever its work isn't saved.
import json
import random
import test_tabs { BrowserTab, css, open_tab, wait }
import ./playing { choose, dropped_move, open_muted, put, shown_tolls, text_of }
import ./progress { Progress }

with test_tabs

const village = "/?town=farthingmarsh"

fn warns(tab: BrowserTab) -> Bool {
  tab.is_visible("Your latest work isn’t saved. Reloading or closing this tab will lose it.")
}

test "a tab that can't save again goes on warning, and says to reload" {
  first = open_muted(village)
  first.set_storage_full(true)
  put(first, 0, 13)
  first.press("escape")
  wait(10m)
  expect warns(first) and first.count(css("#unsaved button")) == 0
  expect not first.is_visible("Dismiss")

  first.set_storage_full(false)
  second = open_tab("/?town=pennyford")
  put(second, 0, 3)
  put(first, 1, 12)
  expect shown_tolls(first)[..2] == [13, 12] and warns(first) and not warns(second)
  expect text_of(first, "#unsaved").ends_with("this tab can’t save again, so reload it.")

  for tab in [first, second] { tab.reload() }
  put(first, 1, 12)
  expect not warns(first) and shown_tolls(second)[0] == 3
}

test "a tab that missed a save says that its move was dropped" {
  tab = open_muted("/")
  tab.store(:unsent, "progress", `{"towns":{"Pennyford":{"tolls":[3]}}}`, is_heard: false)
  put(tab, 5, 1)
  expect shown_tolls(tab) == [3, 0, 0, 0, 0, 0, 0] and tab.is_visible(dropped_move)
}

fn saved_tolls(tab: BrowserTab, town: Str) -> List<Int> {
  saved = json.decode<Progress>(tab.stored(:unsent, "progress") else "\{}")
  tolls = saved.towns.get(town)?.tolls else []
  List.filled_by(7, bridge => if bridge < tolls.size { tolls[bridge] else 0 } else { 0 })
}

// A tab that's behind can still save, unless another tab does first.
type Standing = saved | behind | stuck

test "whenever storage fills or clears, just the tabs that hold unsaved work warn" {
  set_time_limit(120s)
  tabs = [open_muted("/"), open_tab("/")]
  var rng = random.new(each(0..4)), is_full = false
  var standings = [Standing.saved, Standing.saved]
  for _ in 0..30 {
    mover = rng.below(2)
    tab = tabs[mover]
    match rng.below(8) {
      0 | 1 => {
        is_full = not is_full
        for each_tab in tabs { each_tab.set_storage_full(is_full) }
      }
      2 => {
        tab.reload()
        standings[mover] = :saved
      }
      else => {
        if rng.chance(0.3) {
          choose(tab, if rng.chance(0.5) { "Pennyford" } else { "Grumblewick" })
        }

        bridge = rng.below(3)
        put(tab, bridge, shown_tolls(tab)[bridge] % 7 + 1)
        if standings[mover] != :stuck {
          standings[mover] = if is_full { :behind } else { :saved }
        }

        if standings[mover] == :saved and standings[1 - mover] == :behind {
          standings[1 - mover] = :stuck
        }
      }
    }

    for index, each_tab in tabs {
      expect warns(each_tab) == (standings[index] != :saved)
      town = text_of(each_tab, "#place").cut(' ').0
      expect warns(each_tab) or shown_tolls(each_tab) == saved_tolls(each_tab, town)
    }
  }
}
