// Work is saved as it's done. What can go wrong is in unsaved, damage and other_tabs.tests.
import test_tabs { css, open_tab }
import ./playing { open_muted, put, put_all, shown_tolls, text_of }

with test_tabs

test "tolls, notes and debts outlast a reload" {
  tab = open_tab("/")
  put_all(tab, [3, 2, 7])
  tab.click("Undo")
  tab.click("Pencil")
  put(tab, 4, 6)
  tab.click("Buy a hint for 1 coin")
  tab.reload()
  expect shown_tolls(tab) == [3, 2, 0, 0, 0, 0, 0]
  expect text_of(tab, "#bridge-4 .notes") == "6" and text_of(tab, "#debt") == "You owe 1 coin"
}

test "each kind of move is saved as soon as it's made" {
  tab = open_muted("/")
  moves = ["3", "backspace", "ctrl+z", "ctrl+shift+z", "p", "4"]
  for key in moves[..each(1..=moves.size)] { tab.press_in(css("#bridge-0"), key) }
  before = tab.name_of(css("#bridge-0"))
  tab.reload()
  expect tab.name_of(css("#bridge-0")) == before
}
