import test_tabs { BrowserTab, css, wait }
import ./layout { Point }
import ./playing { open_muted, pennyford_tolls, put_all, shown_tolls, stands_clear_on, text_of }

with test_tabs

fn solve_pennyford() -> BrowserTab {
  tab = open_muted("/")
  tab.set_frame_rate(10)
  put_all(tab, pennyford_tolls)
  tab
}

fn figures(tab: BrowserTab) -> List<Text> { tab.texts(css(".figures dd")) }

test "a solved town replays the walk, until he's ruined at the finish" {
  tab = solve_pennyford()
  expect figures(tab) == ["0", "0", "28"] and tab.count(css("#walker .jaunty")) == 1
  wait(20s)
  expect figures(tab) == ["7", "28", "0"] and tab.count(css("#walker .ruined")) == 1
  expect tab.attribute(css("#walker"), "transform") == "translate(260.0 84.0)"
  expect shown_tolls(tab) == pennyford_tolls
    and text_of(tab, "#lament") == "“The barrel is rented.”"
  tab.click("Replay")
  expect figures(tab) == ["0", "0", "28"] and tab.is_visible("Pause")
}

test "the slider pauses the walk after any toll" {
  tab = solve_pennyford()
  tab.type("Bridges crossed", "4")
  wait(5s)
  expect figures(tab) == ["4", "10", "18"] and tab.count(css(".pile")) == 4
  expect (tab.attribute(css(".pile:last-child .gold"), "d") else "").ends_with("v-44.0")
  expect shown_tolls(tab) == [3, 2, 0, 4, 0, 1, 0]
  expect tab.attribute(css("#walker"), "transform") == "translate(260.0 260.0)"
  tab.click("Play")
  wait(2s)
  expect figures(tab) == ["5", "15", "13"]
}

// Where he stands after each toll.
const stops: List<(Text, Point)> = [
  ("Dock", Point { x: 84.0, y: 260.0 }),
  ("Eel", Point { x: 260.0, y: 260.0 }),
  ("Alder", Point { x: 84.0, y: 84.0 }),
  ("Brine", Point { x: 260.0, y: 84.0 }),
  ("Eel", Point { x: 260.0, y: 260.0 }),
  ("Fen", Point { x: 436.0, y: 260.0 }),
  ("Coot", Point { x: 436.0, y: 84.0 }),
  ("Brine", Point { x: 260.0, y: 84.0 }),
]

fn walker_position(tab: BrowserTab) -> Point? {
  transform = try tab.attribute(css("#walker"), "transform")
  (x, y) = (try (try transform.strip_prefix("translate(")).strip_suffix(")")).cut(' ')
  Point { x: try x.to_float(), y: try (try y).to_float() }
}

// Whether he's on the half of a bridge that's nearer to `here`. The map rounds to a tenth.
fn is_on_near_half(walker: Point, here: Point, there: Point) -> Bool {
  middle = here.toward(there, 0.5)
  here.distance_to(walker) + walker.distance_to(middle) < here.distance_to(middle) + 0.2
}

test "each frame has him by the latest toll's bridge, and shows just the tolls paid so far" {
  set_time_limit(120s)
  tab = solve_pennyford()
  var seen: List<Int> = [0]
  for _ in 0..180 {
    wait(100ms)
    paid = figures(tab)[0].to_int() else panic("the latest toll isn't shown")
    if seen.last() != paid { seen.push(paid) }
    expect shown_tolls(tab) == pennyford_tolls.map(toll => if toll <= paid { toll } else { 0 })

    (name, here) = stops[paid]
    walker = walker_position(tab) else panic("the peddler isn't on the map")
    expect text_of(tab, ".underfoot .name") == name and tab.count(css(".wrong")) == 0
    expect [max(paid - 1, 0), min(paid + 1, 7)].any(
      next => is_on_near_half(walker, here, stops[next].1)
    )
  }

  expect seen == [0, 1, 2, 3, 4, 5, 6, 7] and tab.is_visible("Replay")
}

test "at the end of the replay, he stands clear of the finish's name and ledger" {
  set_time_limit(120s)
  tab = solve_pennyford()
  tab.type("Bridges crossed", "6")
  tab.click("Play")
  expect text_of(tab, ".playing .underfoot .name") == "Coot"
  wait(4s)
  expect stands_clear_on(tab, "Brine")
}

test "he stands clear wherever the slider leaves him" {
  set_time_limit(120s)
  tab = open_muted("/")
  tab.set_reduced_motion(true)
  put_all(tab, pennyford_tolls)
  for paid, (name, _) in stops {
    tab.type("Bridges crossed", "{paid}")
    expect stands_clear_on(tab, name)
  }
}

// On the way up from Fen, his head and his cloud are over Coot's ledger.
test "paused on a bridge, he steps onto the nearer island" {
  set_time_limit(120s)
  tab = solve_pennyford()
  tab.type("Bridges crossed", "5")
  tab.click("Play")
  wait(2s)
  tab.click("Pause")
  expect figures(tab)[0] == "6" and walker_position(tab) != stops[6].1
  expect stands_clear_on(tab, "Coot")
}

test "he loses one thing after another, and the day darkens each time" {
  tab = solve_pennyford()
  parts = [".tune", ".pan", "rect.pack", ".hat", ".coat", ".barefoot", ".tear"]
  story: List<(Int, List<Text>)> = [
    (0, [".tune", ".pan", "rect.pack", ".hat", ".coat"]),
    (2, [".pan", "rect.pack", ".hat", ".coat"]),
    (3, ["rect.pack", ".hat", ".coat"]),
    (4, [".hat", ".coat"]),
    (5, [".coat", ".tear"]),
    (6, [".coat", ".barefoot", ".tear"]),
    (7, [".barefoot", ".tear"]),
  ]

  var gloom_before = -1.0
  for (paid, drawn) in story {
    tab.type("Bridges crossed", "{paid}")
    for part in parts {
      expect (tab.count(css("#walker {part}")) > 0) == drawn.has(part)
    }

    gloom = gloom_of(tab) else panic("the page has no gloom")
    expect gloom > gloom_before
    gloom_before = gloom
  }
}

fn gloom_of(tab: BrowserTab) -> F64? {
  style = try tab.attribute(css(".page"), "style")
  (try style.strip_prefix("--gloom:")).replace(";", "").trim().to_float()
}

test "a full sheet that's wrong starts no replay" {
  tab = open_muted("/")
  put_all(tab, [2, 3, 7, 4, 6, 1, 5])
  expect tab.count(css("#walker")) == 0 and not tab.is_visible("The ledger balances!")
}

test "a stray click or key doesn't spoil a solved town" {
  tab = solve_pennyford()
  tab.click(css("#bridge-2"))
  tab.press("5")
  tab.press("backspace")
  expect tab.is_visible("The ledger balances!") and tab.count(css(".gate[aria-pressed=true]")) == 0
}

test "leaving in the middle of the walk stops it, and coming back starts it afresh" {
  tab = solve_pennyford()
  wait(8s)
  tab.click("Next town")
  expect text_of(tab, "#place") == "Grumblewick · Hamlet 2" and tab.count(css("#walker")) == 0
  tab.click("Towns")
  tab.click("Hamlet 1, Pennyford, solved with no hints")
  expect figures(tab) == ["0", "0", "28"]
}

test "the replay waits to be asked if the person prefers less motion" {
  tab = open_muted("/")
  tab.set_reduced_motion(true)
  put_all(tab, pennyford_tolls)
  wait(5s)
  expect figures(tab) == ["0", "0", "28"] and tab.is_visible("Play")
}

test "the end of a long walk doesn't carry over to a smaller town that's solved" {
  tab = solve_pennyford()
  tab.visit("/?town=farthingmarsh")
  for _ in 0..13 * 3 { tab.press("h") }
  tab.type("Bridges crossed", "13")
  tab.click("Towns")
  tab.click("Hamlet 1, Pennyford, solved with no hints")
  expect figures(tab) == ["0", "0", "28"] and tab.is_visible("Pause")
}

test "random steps don't break the page, before or after it's solved" {
  set_time_limit(120s)
  tab = open_muted("/")
  tab.set_frame_rate(4)
  put_all(tab, pennyford_tolls[..each(0, 6, 7)])
  tab.run_random_steps(80)
}

test "a coin that's in hand is dropped when Undo brings back a solved town" {
  tab = solve_pennyford()
  tab.click("Solve it again")
  tab.click("Toll 1")
  tab.click("Undo")
  tab.click(css("#bridge-2"))
  expect tab.is_visible("The ledger balances!")
}
