// Why an island's real tolls are always among its ways.
part of ways

// The tolls in `low..=high` that are paid to reach the island or to leave it.
spec fn paid(stops: [Int], island: Int, low: Int, high: Int) -> List<Int> {
  require 1 <= low, high < stops.size
  decreases high + 1 - low
  claim result.sum() >= result.size * low

  if low > high { return [] }
  rest = paid(stops, island, low + 1, high)
  if stops[low - 1] == island or stops[low] == island { [low] + rest } else { rest }
}

spec fn keeps_moving(stops: [Int]) -> Bool {
  every toll in 1..stops.size { stops[toll - 1] != stops[toll] }
}

// Whether the stretch of the walk from toll `low` to toll `high` neither begins nor ends here.
spec fn only_passes(stops: [Int], island: Int, low: Int, high: Int) -> Bool {
  1 <= low <= high + 1 <= stops.size
    and keeps_moving(stops)
    and stops[low - 1] != island
    and stops[high] != island
}

proof fn paid_has(stops: [Int], island: Int, low: Int, high: Int, toll: Int) {
  require 1 <= low, high < stops.size
  decreases high + 1 - low
  claim paid(stops, island, low, high).count_of(toll)
    == (if low <= toll <= high and (stops[toll - 1] == island or stops[toll] == island) {
      1
    } else {
      0
    })

  if low <= high { paid_has(stops, island, low + 1, high, toll) }
}

proof fn paid_divides_at_last(stops: [Int], island: Int, low: Int, high: Int) {
  require 1 <= low <= high < stops.size
  decreases high - low
  claim paid(stops, island, low, high)
    == paid(stops, island, low, high - 1) + paid(stops, island, high, high)

  if low < high { paid_divides_at_last(stops, island, low + 1, high) }
}

// Once toll 1 is set aside at the start, and the last toll at the finish, the peddler only passes.
proof fn only_the_ends_are_unpaired(stops: [Int], island: Int) {
  require stops.size >= 3, keeps_moving(stops)

  count = stops.size - 1
  first = if stops[0] == island { [1] } else { [] }
  last = if stops[count] == island { [count] } else { [] }
  claim only_passes(stops, island, 1 + first.size, count - last.size)
  claim paid(stops, island, 1, count)
    == first + paid(stops, island, 1 + first.size, count - last.size) + last

  paid_divides_at_last(stops, island, 1 + first.size, count)
}

// The tolls on an island's bridges, among the first `count` bridges of the town.
spec fn written(town: Town, answer: Sheet, island: Int, count: Int) -> List<Int> {
  require 0 <= count <= town.bridges.size, answer.tolls.size == town.bridges.size

  if count == 0 { return [] }
  rest = written(town, answer, island, count - 1)
  if town.bridges[count - 1].touches(island) {
    rest + [answer.tolls[count - 1] else 0]
  } else {
    rest
  }
}

proof fn written_has(town: Town, answer: Sheet, stops: [Int], island: Int, count: Int, toll: Int) {
  require 0 <= count <= town.bridges.size, is_answer(town, answer, stops)

  is_here = any index in 0..count {
    answer.tolls[index] == toll and town.bridges[index].touches(island)
  }

  claim written(town, answer, island, count).count_of(toll) == (if is_here { 1 } else { 0 })

  if count > 0 { written_has(town, answer, stops, island, count - 1, toll) }
}

proof fn written_adds_up(town: Town, answer: Sheet, island: Int, count: Int) {
  require 0 <= count <= town.bridges.size, answer.tolls.size == town.bridges.size

  here = range_list(0, count).filter(index => town.bridges[index].touches(island))
  claim written(town, answer, island, count).size == here.size
  claim written(town, answer, island, count).sum() == here.sum(index => answer.tolls[index] else 0)

  if count > 0 { written_adds_up(town, answer, island, count - 1) }
}

proof fn toll_has_its_bridge(town: Town, answer: Sheet, stops: [Int], island: Int, toll: Int) {
  require is_answer(town, answer, stops), 1 <= toll < stops.size

  is_here = any index in 0..town.bridges.size {
    answer.tolls[index] == toll and town.bridges[index].touches(island)
  }

  claim stops[toll - 1] != stops[toll]
  claim is_here == (stops[toll - 1] == island or stops[toll] == island)

  prove answer.has(toll)
}

proof fn paid_as_written(town: Town, answer: Sheet, stops: [Int], island: Int, toll: Int) {
  require is_answer(town, answer, stops)

  count = town.bridges.size
  claim paid(stops, island, 1, count).count_of(toll)
    == written(town, answer, island, count).count_of(toll)

  paid_has(stops, island, 1, count, toll)
  written_has(town, answer, stops, island, count, toll)
  if 1 <= toll <= count { toll_has_its_bridge(town, answer, stops, island, toll) }
}

// The tolls that the walk pays at an island are those on its bridges, in another order.
proof fn paid_matches_ledger(town: Town, answer: Sheet, stops: [Int], island: Int) {
  require is_answer(town, answer, stops), 0 <= island < town.totals.size

  count = town.bridges.size
  tolls = paid(stops, island, 1, count)
  claim keeps_moving(stops)
  claim tolls.size == range_list(0, count).filter(index => town.bridges[index].touches(island)).size
  claim meets(tolls, town.totals[island])
  claim fits_sheet(town, answer, island, tolls)

  prove every toll in 1..stops.size { stops[toll - 1] != stops[toll] }

  on_bridges = written(town, answer, island, count)
  prove every toll in tolls + on_bridges { tolls.count_of(toll) == on_bridges.count_of(toll) } by {
    paid_as_written(town, answer, stops, island, toll)
  }

  prove is_permutation(tolls, on_bridges)
  prove tolls.sum() == on_bridges.sum()
  written_adds_up(town, answer, island, count)
  prove every toll in 1..=count {
    tolls.has(toll) == (stops[toll - 1] == island or stops[toll] == island)
  } by {
    paid_has(stops, island, 1, count, toll)
  }
}

// A way is its lone tolls, with pairs between them that make up the rest of the ledger.
proof fn lone_tolls_come_off(town: Town, island: Int, way: Way) {
  require makes_up(town, island, way)

  first = if island == town.start { [1] } else { [] }
  last = if island == town.finish { [town.bridges.size] } else { [] }
  pairs = way[first.size..way.size - last.size]
  claim way == first + pairs + last
  claim if town.totals[island] is some(total) { pairs.sum() == total - first.sum() - last.sum() }
  claim are_pairs(pairs, 1 + first.size, town.bridges.size - last.size)
}

proof fn passing_tolls_pair_up(stops: [Int], island: Int, low: Int, high: Int) {
  require only_passes(stops, island, low, high)
  decreases high + 1 - low
  claim are_pairs(paid(stops, island, low, high), low, high)

  if low <= high {
    passing_tolls_pair_up(stops, island, if stops[low] == island { low + 2 } else { low + 1 }, high)
  }
}

pub proof fn real_tolls_are_a_way(town: Town, answer: Sheet, stops: List<Int>, island: Int) {
  require is_answer(town, answer, stops), 0 <= island < town.totals.size
  claim any way: Way { is_way(town, answer, island, way) }

  count = town.bridges.size
  low = if island == town.start { 2 } else { 1 }
  high = if island == town.finish { count - 1 } else { count }
  paid_matches_ledger(town, answer, stops, island)
  only_the_ends_are_unpaired(stops, island)
  passing_tolls_pair_up(stops, island, low, high)

  // The way is the tolls that he paid there, in the order that he paid them.
  prove is_way(town, answer, island, paid(stops, island, 1, count))
}
