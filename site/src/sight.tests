// The map is in sight whenever there's something new on it.
import test_tabs { BrowserTab, css, open_blank_tab, wait }
import ./playing { choose, put }

with test_tabs

// A test can't ask a tab for its size, so that's kept beside it.
data Screen { tab: BrowserTab, width: Int, height: Int }

fn open_screen(size: (Int, Int), town: Str, tolls: [Int]) -> Screen {
  tab = open_blank_tab()
  tab.resize(size.0, size.1)
  tab.set_frame_rate(4)
  tab.visit("/?town={town}")
  tab.click("Sound")
  written = tolls.map(toll => "{toll}").join(",")
  tab.store(:unsent, "progress", `{"towns":{"` + town + `":{"tolls":[` + written + "]}}}")
  Screen { tab, width: size.0, height: size.1 }
}

fn Screen.scroll(self, pixels: F64) {
  @tab.scroll_by(css(".page"), 0.0, pixels)
  wait(1s)
}

// Scrolling stops at whole pixels, so a fraction of one may be cut off.
fn Screen.shows_whole_map(self) -> Bool {
  map = @tab.bounding_box(css(".map"))
  map.x > -1.0
    and map.y > -1.0
    and map.x + map.width < F64(@width + 1)
    and map.y + map.height < F64(@height + 1)
}

fn Screen.expect_replay_in_sight(self) {
  expect @shows_whole_map() and @tab.is_visible("Pause")
  @tab.press("space")
  expect @shows_whole_map() and @tab.is_visible("Play")
}

test "in a small window, the map is in sight after solving, reloading, going on and starting over" {
  set_time_limit(120s)
  size = each((844, 390), (800, 600), (390, 664), (375, 553))
  screen = open_screen(size, "Farthingmarsh", [13, 12, 6, 5, 7, 1, 8, 9, 11, 4, 2, 10])
  tab = screen.tab
  if each(false, true) {
    put(tab, 12, 3)
  } else {
    tab.click(css("#bridge-12"))
    screen.scroll(-2000.0)
    tab.press("3")
  }

  screen.expect_replay_in_sight()
  screen.scroll(2000.0)
  tab.reload()
  screen.expect_replay_in_sight()
  screen.scroll(2000.0)
  tab.click("Next town")
  expect screen.shows_whole_map()
  choose(tab, "Farthingmarsh")
  screen.expect_replay_in_sight()
  tab.click("Solve it again")
  expect screen.shows_whole_map()
}
