import random
import ./deduce { difficulty }
import ./hints { hint_for }
import ./samples { wearymouth }
import ./sheet { Sheet }
import ./town { Role, Town }
import ./ways { possible_ways }

// Counts the answers by trying every walk. It shares no code with the rules or the deductions.
fn count_walks(town: Town, here: Int, edit crossed: List<Int>, edit owed: List<Int?>) -> Int {
  toll = crossed.size + 1
  if toll > town.bridges.size {
    return if owed.all(rest => rest is none or rest == 0) { 1 } else { 0 }
  }

  if owed.any(rest => rest is some(coins) and coins != 0 and coins < toll) { return 0 }

  var count = 0
  for index, bridge in town.bridges {
    if crossed.has(index) or (bridge.a != here and bridge.b != here) { continue }
    crossed.push(index)
    for end in [bridge.a, bridge.b] { owed[end] = owed[end].map(rest => rest - toll) }
    if [bridge.a, bridge.b].all(end => can_settle(town, crossed, end, owed[end])) {
      count += count_walks(town, bridge.a + bridge.b - here, edit crossed, edit owed)
    }

    for end in [bridge.a, bridge.b] { owed[end] = owed[end].map(rest => rest + toll) }
    _ = crossed.pop()
  }

  count
}

fn can_settle(town: Town, crossed: [Int], island: Int, owed: Int?) -> Bool {
  rest = owed else return true
  var left = 0
  for index, bridge in town.bridges {
    if not crossed.has(index) and (bridge.a == island or bridge.b == island) { left += 1 }
  }

  left * crossed.size <= rest <= left * town.bridges.size
}

test "a search of every walk finds one answer to each town" {
  set_time_limit(120s)
  for place in all_places() {
    town = place.puzzle().town
    var crossed = List<Int>(), owed = copy town.totals
    expect count_walks(town, town.start, edit crossed, edit owed) == 1
  }
}

test "each town fits its plan, and its bridges join neighbors without crossing" {
  set_time_limit(120s)
  for place in all_places() {
    town = place.puzzle().town
    columns = place.rank.columns
    expect town.bridges.size == place.rank.bridge_count
    expect town.totals.size == columns * place.rank.rows and not town.totals.has(0)
    expect (town.start == town.finish) == place.is_round_trip()
    expect town.bridges.is_sorted_by(bridge => (bridge.a, bridge.b))
    expect Set.of(town.bridges).size == town.bridges.size
    for bridge in town.bridges {
      expect (bridge.a % columns - bridge.b % columns).abs() <= 1
      expect bridge.b / columns - bridge.a / columns <= 1
      if bridge.b == bridge.a + columns + 1 {
        expect not town.bridges.any(other => other.a == bridge.a + 1 and other.b == bridge.b - 1)
      }
    }
  }
}

test "no two places have the same name or the same town" {
  set_time_limit(120s)
  expect Set.of(all_places().map(place => place.name())).size == 84
  expect Set.of(all_places().map(place => place.puzzle().stops)).size == 84
}

fn is_wet(place: Place) -> Bool { place.rank is :wet_village | :wet_borough }

// A town's share of a range, which rises evenly from a rank's first town to its last.
fn share_of(range: (Int, Int), place: Place) -> Int {
  (easiest, hardest) = range
  easiest + (hardest - easiest + 1) * (place.number - 1) / towns_per_rank
}

// A dry town is measured by `difficulty`, in deduce.tests.
table difficulty_range(rank: Rank) -> (Int, Int) {
  :hamlet  => (0, 0)
  :village => (0, 2)
  :borough => (1, 12)
  :city    => (8, 30)
  :capital => (25, 58)
  else     => panic("{rank.plural} are wet")
}

fn suits_dry(place: Place, town: Town) -> Bool {
  wanted = share_of(difficulty_range(place.rank), place)
  wanted <= difficulty(town) <= wanted + wanted / 15
}

fn find_seed(place: Place) -> Int {
  var seed = place.position()
  while not suits_dry(place, generate(place.plan(), seed).town) { seed += towns_per_rank }

  seed
}

test "each dry town is as hard as its place in the atlas calls for" {
  set_time_limit(120s)
  for place in all_places() {
    if not is_wet(place) { expect suits_dry(place, place.puzzle().town) }
  }

  expect places_of(:village).map(find_seed) == seeds(:village)
}

// A glance, as the owner defines it. Neighbors count even if their bridge isn't blank.
fn has_glance(town: Town, sheet: Sheet) -> Bool {
  sole_ways = List.filled_by(town.island_count(), island => {
    ways = possible_ways(town, sheet, island)
    if ways.size == 1 { ways[0] } else { [] }
  })

  for island, way in sole_ways {
    blanks = town.bridges_at(island).count(bridge => sheet.tolls[bridge] is none)
    if blanks == 1 and not way.is_empty() { return true }
  }

  town.bridges.any(ends => {
    sole_ways[ends.a].count(toll => sole_ways[ends.b].has(toll) and not sheet.has(toll)) == 1
  })
}

// The sheets that someone sees who follows the hints from a blank map, each with its hint's words.
fn hint_trail(puzzle: Puzzle) -> List<(Sheet, Text)> {
  var sheet = Sheet(puzzle.town.last_toll()), trail = List<(Sheet, Text)>()
  while hint_for(puzzle, sheet) is some(hint) and hint is :step(step) {
    trail.push((sheet, hint.explanation(puzzle.town, sheet).join(" ")))
    sheet.write(step.bridge, step.toll)
  }

  trail
}

fn times_stumped(puzzle: Puzzle) -> Int {
  hint_trail(puzzle).count(((sheet, _)) => not has_glance(puzzle.town, sheet))
}

// A wet town is measured by `times_stumped`.
table times_stumped_range(rank: Rank) -> (Int, Int) {
  :wet_village => (3, 4)
  :wet_borough => (5, 7)
  else         => panic("{rank.plural} are dry")
}

// A longer hint would be hard to follow, and would crowd the ledgers off the screen.
const longest_hint = 460

fn suits_wet(place: Place, puzzle: Puzzle) -> Bool {
  times_stumped(puzzle) == share_of(times_stumped_range(place.rank), place)
    and hint_trail(puzzle).all(((_, words)) => words.char_count() <= longest_hint)
}

fn fewest_smudges(rank: Rank) -> Int {
  if rank == :wet_village { 4 } else { 5 }
}

// Smudges one island after another, passing over any that the town can't do without.
fn find_smudges(place: Place, seed: Int) -> List<Int>? {
  var town = generate(Plan { ..place.plan(), smudged: [] }, seed).town, smudged = List<Int>()
  var rng = random.new(seed), islands = List.filled_by(town.island_count(), island => island)
  rng.shuffle(edit islands)
  for island in islands {
    var wetter = copy town
    wetter.totals[island] = none
    puzzle = Puzzle.from_town(wetter) else continue
    town = wetter
    smudged.push(island)
    if smudged.size >= fewest_smudges(place.rank) and suits_wet(place, puzzle) {
      return smudged.sorted()
    }
  }

  none
}

test "each wet town has enough smudges, and often leaves nothing to see at a glance" {
  set_time_limit(120s)
  (rank, smudges, stumpings) = each((Rank.wet_village, 4, 3), (Rank.wet_borough, 5, 5))
  place = Place { rank, number: each(1..=12) }
  puzzle = place.puzzle()
  expect puzzle.town.totals.count(total => total is none) >= smudges
  expect times_stumped(puzzle) >= stumpings and suits_wet(place, puzzle)
  if place.name() != "Wearymouth" {
    expect find_smudges(place, seeds(rank)[place.number - 1]) == place.plan().smudged
  }
}

test "each wet rank has a smudged start, a smudged finish and a smudged round trip's end" {
  towns = places_of(each(:wet_village, :wet_borough)).map(place => place.puzzle().town)
  for role in [Role.start, Role.finish, Role.both_ends] {
    expect towns.any(town => {
      [town.start, town.finish].any(end => town.role_of(end) == role and town.is_smudged(end))
    })
  }
}

// Each stop as the step at which its island was first reached, which no redrawing changes.
fn shape(stops: [Int]) -> List<Int?> { stops.map(stop => stops.find(stop)) }

test "no other town has a wet town's walk, even redrawn or backward" {
  set_time_limit(120s)
  walks = all_places().map(place => place.puzzle().stops)
  for place in all_places().filter(is_wet) {
    wet = walks[place.position()]
    expect walks.count(walk => [shape(walk), shape(walk.reversed())].has(shape(wet))) == 1
  }
}

test "Wearymouth is the village for seed 102, with four ledgers smudged" {
  place = Place { rank: :wet_village, number: 1 }
  expect place.name() == "Wearymouth" and place.puzzle().town == wearymouth()
  expect place.puzzle().stops == generate(Place { rank: :village }.plan(), 102).stops
}
