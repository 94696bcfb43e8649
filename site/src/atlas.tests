import ./deduce { difficulty }
import ./town { Town }

// Counts the answers by trying every walk. It shares no code with the rules or the deductions.
fn count_walks(town: Town, here: Int, edit crossed: List<Int>, edit owed: List<Int?>) -> Int {
  toll = crossed.size + 1
  if toll > town.bridges.size {
    return if owed.all(rest => rest is none or rest == 0) { 1 } else { 0 }
  }

  if owed.any(rest => rest is some(coins) and coins != 0 and coins < toll) { return 0 }

  var count = 0
  for index, bridge in town.bridges {
    if crossed.has(index) or (bridge.a != here and bridge.b != here) { continue }
    crossed.push(index)
    for end in [bridge.a, bridge.b] { owed[end] = owed[end].map(rest => rest - toll) }
    if [bridge.a, bridge.b].all(end => can_settle(town, crossed, end, owed[end])) {
      count += count_walks(town, bridge.a + bridge.b - here, edit crossed, edit owed)
    }

    for end in [bridge.a, bridge.b] { owed[end] = owed[end].map(rest => rest + toll) }
    _ = crossed.pop()
  }

  count
}

fn can_settle(town: Town, crossed: [Int], island: Int, owed: Int?) -> Bool {
  rest = owed else return true
  var left = 0
  for index, bridge in town.bridges {
    if not crossed.has(index) and (bridge.a == island or bridge.b == island) { left += 1 }
  }

  left * crossed.size <= rest <= left * town.bridges.size
}

test "a search of every walk finds one answer to each town" {
  set_time_limit(120s)
  for place in all_places() {
    town = place.puzzle().town
    var crossed = List<Int>(), owed = copy town.totals
    expect count_walks(town, town.start, edit crossed, edit owed) == 1
  }
}

test "each town fits its plan, and its bridges join neighbors without crossing" {
  set_time_limit(120s)
  for place in all_places() {
    town = place.puzzle().town
    columns = place.rank.columns
    expect town.bridges.size == place.rank.bridge_count
    expect town.totals.size == columns * place.rank.rows and not town.totals.has(0)
    expect (town.start == town.finish) == place.is_round_trip()
    expect town.bridges.is_sorted_by(bridge => (bridge.a, bridge.b))
    expect Set.of(town.bridges).size == town.bridges.size
    for bridge in town.bridges {
      expect (bridge.a % columns - bridge.b % columns).abs() <= 1
      expect bridge.b / columns - bridge.a / columns <= 1
      if bridge.b == bridge.a + columns + 1 {
        expect not town.bridges.any(other => other.a == bridge.a + 1 and other.b == bridge.b - 1)
      }
    }
  }
}

test "no two places have the same name or the same town" {
  set_time_limit(120s)
  expect Set.of(all_places().map(place => place.name())).size == 60
  expect Set.of(all_places().map(place => place.puzzle().stops)).size == 60
}

table difficulty_range(rank: Rank) -> (Int, Int) {
  :hamlet  => (0, 0)
  :village => (0, 2)
  :borough => (1, 12)
  :city    => (8, 30)
  :capital => (25, 58)
}

// The difficulty rises evenly from a rank's first town to its last.
fn suits(place: Place, town: Town) -> Bool {
  (easiest, hardest) = difficulty_range(place.rank)
  wanted = easiest + (hardest - easiest + 1) * (place.number - 1) / towns_per_rank
  wanted <= difficulty(town) <= wanted + wanted / 15
}

fn find_seed(place: Place) -> Int {
  var seed = place.position()
  while not suits(place, generate(place.plan(), seed).town) { seed += towns_per_rank }

  seed
}

test "each town is as hard as its place in the atlas calls for" {
  set_time_limit(120s)
  for place in all_places() { expect suits(place, place.puzzle().town) }
  expect places_of(:village).map(find_seed) == seeds(:village)
}
