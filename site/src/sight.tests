// The map is in sight whenever there's something new on it.
import random
import test_tabs { BrowserTab, css, wait }
import ./atlas { place_named }
import ./playing { choose, open_muted, put }

with test_tabs

// A test can't ask a tab for its size, so that's kept beside it.
data Screen { tab: BrowserTab, width: Int, height: Int }

fn open_screen(size: (Int, Int), town: Str, tolls: [Int]) -> Screen {
  tab = open_muted("/?town={town}", size: size, frame_rate: 4)
  save_elsewhere(tab, town, tolls)
  Screen { tab, width: size.0, height: size.1 }
}

fn save_elsewhere(tab: BrowserTab, town: Str, tolls: [Int]) {
  written = tolls.map(toll => "{toll}").join(",")
  tab.store(:unsent, "progress", `{"towns":{"` + town + `":{"tolls":[` + written + "]}}}")
}

fn Screen.scroll(self, pixels: F64) {
  @tab.scroll_by(css(".page"), 0.0, pixels)
  wait(1s)
}

// Scrolling stops at whole pixels, so a fraction of one may be cut off.
fn Screen.shows_whole_map(self) -> Bool {
  map = @tab.bounding_box(css(".map"))
  is_covered = @tab.is_visible(css("#unsaved")) and @tab.bounding_box(css("#unsaved")).overlaps(map)
  not is_covered
    and map.x > -1.0
    and map.y > -1.0
    and map.x + map.width < F64(@width + 1)
    and map.y + map.height < F64(@height + 1)
}

fn Screen.expect_replay_in_sight(self) {
  expect @shows_whole_map() and @tab.is_visible("Pause")
  @tab.press("space")
  expect @shows_whole_map() and @tab.is_visible("Play")
}

test "in a small window, the map is in sight after solving, reloading, going on and starting over" {
  set_time_limit(120s)
  size = each((844, 390), (800, 600), (390, 664), (375, 553))
  screen = open_screen(size, "Farthingmarsh", [13, 12, 6, 5, 7, 1, 8, 9, 11, 4, 2, 10])
  tab = screen.tab
  if each(false, true) {
    put(tab, 12, 3)
  } else {
    tab.click(css("#bridge-12"))
    screen.scroll(-2000.0)
    tab.press("3")
  }

  screen.expect_replay_in_sight()
  screen.scroll(2000.0)
  tab.reload()
  screen.expect_replay_in_sight()
  screen.scroll(2000.0)
  tab.click("Next town")
  expect screen.shows_whole_map()
  choose(tab, "Farthingmarsh")
  screen.expect_replay_in_sight()
  tab.click("Solve it again")
  expect screen.shows_whole_map()
}

// In this order, each can follow the one before.
type Scene =
  | solved_elsewhere
  | reloaded
  | replayed
  | played_from_the_start
  | started_over
  | solved_by_undo
  | next_town
  | next_town_solved
  | solved_town_chosen
  | same_town_chosen

test "in any window, however it's scrolled, each new town or replay has its whole map in sight" {
  set_time_limit(120s)
  var rng = random.new(each(0..2))

  // The last three are a short window in each of the wide and narrow layouts, and a tall phone.
  (size, town) = each(
    ((320 + rng.below(1200), 320 + rng.below(600)), "Wearymouth"),
    ((880 + rng.below(500), 300 + rng.below(130)), "Pinchbury"),
    ((540 + rng.below(320), 240 + rng.below(100)), "Pennyford"),
    ((320 + rng.below(160), 704 + rng.below(150)), "Farthingmarsh"),
  )

  screen = open_screen(size, town, [])
  tab = screen.tab
  has_room = rng.chance(0.5)
  for scene in Scene.all {
    screen.scroll(F64(rng.below(3) * 600 - 300))
    match scene {
      :solved_elsewhere => save_elsewhere(tab, town, answer_to(town))
      :reloaded => {
        tab.reload()
        tab.set_storage_full(not has_room)
      }
      :replayed | :played_from_the_start => {
        tab.press_in("Bridges crossed", if scene == :replayed { "end" } else { "home" })
        tab.click(css(".controls button"))
      }
      :started_over => tab.click("Solve it again")
      :solved_by_undo => tab.press("ctrl+z")
      :next_town => tab.click("Next town")
      :next_town_solved => while not tab.is_visible("Pause") { tab.press("h") }
      :solved_town_chosen => choose(tab, town)
      :same_town_chosen => {
        tab.click("Solve it again")
        tab.click("Towns")
        tab.scroll_by(css("dialog"), 0.0, 600.0)
        tab.click(css(".place[aria-current]"))
      }
    }

    expect (scene, screen.shows_whole_map()) == (scene, true)
    if tab.is_visible("The ledger balances!") { screen.expect_replay_in_sight() }
  }
}

fn answer_to(town: Str) -> List<Int> {
  (place_named(town) else panic("{town} has gone")).puzzle().answer.tolls.filter_map(toll => toll)
}

test "Clear, Undo, and pausing or resuming the replay leave the page where it is" {
  screen = open_screen((844, 390), "Pennyford", [3, 2, 7, 4, 6, 1, 5])
  tab = screen.tab
  wait(8s)
  for button in ["Pause", "Play"] {
    tab.click(button)
    expect not screen.shows_whole_map()
  }

  tab.click("Solve it again")
  put(tab, 5, 1)
  for button in ["Clear", "Undo"] {
    screen.scroll(2000.0)
    tab.click(button)
    expect not screen.shows_whole_map()
  }
}
