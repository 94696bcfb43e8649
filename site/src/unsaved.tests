// A tab says so whenever its work isn't saved.
import test_tabs { BrowserTab, css, open_tab, wait }
import ./playing { open_muted, put, shown_tolls, text_of }

with test_tabs

const village = "/?town=farthingmarsh"

fn warns(tab: BrowserTab) -> Bool {
  tab.is_visible("Your latest work isn’t saved. Reloading or closing this tab will lose it.")
}

test "a tab that can't save again goes on warning, and says to reload" {
  first = open_muted(village)
  first.set_storage_full(true)
  put(first, 0, 13)
  first.press("escape")
  wait(10m)
  expect warns(first) and first.count(css("#unsaved button")) == 0
  expect not first.is_visible("Dismiss")

  first.set_storage_full(false)
  second = open_tab("/?town=pennyford")
  put(second, 0, 3)
  put(first, 1, 12)
  expect shown_tolls(first)[..2] == [13, 12] and warns(first) and not warns(second)
  expect text_of(first, "#unsaved").ends_with("this tab can’t save again, so reload it.")

  for tab in [first, second] { tab.reload() }
  put(first, 1, 12)
  expect not warns(first) and shown_tolls(second)[0] == 3
}

const dropped = "The saved work in this town had changed, so your last move wasn’t kept."

test "a tab that missed a save says that its move was dropped" {
  tab = open_muted("/")
  tab.store(:unsent, "progress", `{"towns":{"Pennyford":{"tolls":[3]}}}`, is_heard: false)
  put(tab, 5, 1)
  expect shown_tolls(tab) == [3, 0, 0, 0, 0, 0, 0] and tab.is_visible(dropped)
}
