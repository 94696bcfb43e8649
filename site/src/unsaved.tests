// A tab says so whenever its work isn't saved.
import json
import random
import test_tabs { BrowserTab, css, open_tab, wait }
import ./playing {
  capital, choose, interrupt, open_muted, open_saved, put, put_all, shown_tolls, text_of, village,
}
import ./progress { Progress }

with test_tabs

fn warns(tab: BrowserTab) -> Bool {
  tab.is_visible("Your latest work isn’t saved. Reloading or closing this tab will lose it.")
}

test "work that couldn't be saved stays in the tab, and is saved once there's room" {
  tab = open_muted(village)
  tab.set_storage_full(true)
  put_all(tab, [13, 12])
  expect shown_tolls(tab) == [13, 12] + List.filled(11, 0)
  interrupt(tab, :other_town)
  tab.set_storage_full(false)
  put(tab, 2, 6)
  tab.reload()
  expect shown_tolls(tab)[..3] == [13, 12, 6]
}

test "a tab that can't save again goes on warning, and says to reload" {
  first = open_muted(village)
  first.set_storage_full(true)
  put(first, 0, 13)
  first.press("escape")
  wait(10m)
  expect warns(first) and first.count(css("#unsaved button")) == 0
  expect not first.is_visible("Dismiss")

  first.set_storage_full(false)
  second = open_tab("/?town=pennyford")
  put(second, 0, 3)
  put(first, 1, 12)
  expect shown_tolls(first)[..2] == [13, 12] and warns(first) and not warns(second)
  expect text_of(first, "#unsaved").ends_with("this tab can’t save again, so reload it.")

  for tab in [first, second] { tab.reload() }
  put(first, 1, 12)
  expect not warns(first) and shown_tolls(second)[0] == 3
}

fn saved_tolls(tab: BrowserTab, town: Str) -> List<Int> {
  saved = json.decode<Progress>(tab.stored(:unsent, "progress") else "\{}")
  tolls = saved.towns.get(town)?.tolls else []
  List.filled_by(7, bridge => if bridge < tolls.size { tolls[bridge] else 0 } else { 0 })
}

data Save { tolls: Map<Text, List<Int>> = Map(), last_town: Text = "" }

// A tab's `work` can replace only the save that it `started_from`.
data Unsaved { started_from: Save, work: Save }
data Model { stored: Save = Save {}, unsaved: [Unsaved?; 2] = [none, none], is_full: Bool = false }

fn Model.save(edit self, index: Int, tab: BrowserTab) {
  var held = copy @unsaved[index] else Unsaved { started_from: @stored, work: @stored }
  held.work.tolls[town_in(tab)] = shown_tolls(tab)
  held.work.last_town = town_in(tab)

  // A move can put things back as they're stored, which takes no room.
  is_saved = held.started_from == @stored and (not @is_full or held.work == @stored)
  if is_saved { @stored = held.work }
  @unsaved[index] = if is_saved { none } else { held }
}

fn town_in(tab: BrowserTab) -> Text { text_of(tab, "#place").cut(' ').0 }

test "whenever storage fills or clears, just the tabs that hold unsaved work warn" {
  set_time_limit(120s)
  tabs = [open_muted("/"), open_tab("/")]
  var rng = random.new(each(0..4)), model = Model {}
  for _ in 0..30 {
    mover = rng.below(2)
    tab = tabs[mover]
    match rng.below(8) {
      0 | 1 => {
        model.is_full = not model.is_full
        for each_tab in tabs { each_tab.set_storage_full(model.is_full) }
      }
      2 => {
        tab.reload()
        model.unsaved[mover] = none
      }
      else => {
        if rng.chance(0.3) {
          choose(tab, if rng.chance(0.5) { "Pennyford" } else { "Grumblewick" })
          model.save(mover, tab)
        }

        bridge = rng.below(3)
        put(tab, bridge, shown_tolls(tab)[bridge] % 7 + 1)
        model.save(mover, tab)
      }
    }

    for index, each_tab in tabs {
      expect warns(each_tab) == (model.unsaved[index] is not none)
      expect warns(each_tab) or shown_tolls(each_tab) == saved_tolls(each_tab, town_in(each_tab))
    }
  }
}

test "the warning stays in sight on a phone, and covers no control that has the focus" {
  set_time_limit(120s)
  tab = open_muted(capital)
  tab.resize(360, 740)
  tab.set_storage_full(true)
  put(tab, 0, 3)
  for control in ["Toll 30", "Clear", "Buy a hint for 1 coin", "Do the sums for me"] {
    tab.focus(control)
    (focused, warning) = (tab.bounding_box(control), tab.bounding_box(css("#unsaved")))
    expect focused.y + focused.height <= warning.y and warning.y + warning.height <= 741.0
  }
}

test "a notice doesn't cover the warning" {
  tab = open_saved("[")
  tab.resize(360, 740)
  tab.set_storage_full(true)
  put(tab, 0, 3)
  wait(1s)
  notice = tab.bounding_box(css(".toast"))
  expect notice.y + notice.height <= tab.bounding_box(css("#unsaved")).y
}
