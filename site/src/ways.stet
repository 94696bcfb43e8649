// A way is a set of tolls that makes up an island's total, with one for each of its bridges. If the
// ledger is smudged, a way can add up to anything.
//
// A peddler who arrives by toll n leaves by toll n + 1, so an island's tolls come in consecutive
// pairs. There are two exceptions. At the start, toll 1 has no arrival before it, and at the
// finish, the last toll has no departure after it. On a round trip, one island has both.
import ./rules { agrees, is_answer }
import ./sheet { Sheet }
import ./town { Town }

part lemmas/ways

// Its tolls are in rising order.
pub type Way = List<Int>

// The ways of an island that are still possible, given what's written on the sheet.
pub fn possible_ways(town: Town, sheet: Sheet, island: Int) -> List<Way> {
  require sheet.tolls.size == town.bridges.size, 0 <= island < town.totals.size

  // The island's real tolls are never ruled out, whether it's the start, the finish, both or
  // neither.
  claim every answer: Sheet {
    every stops: List<Int> {
      if is_answer(town, answer, stops) and agrees(sheet, answer) {
        any way in result { fits_sheet(town, answer, island, way) }
      }
    }
  }

  // The list has each way that's open, once, and nothing else.
  claim lists_ways(town, sheet, island, result)
  claim result.all_distinct(way => way)

  // No way repeats a toll, or has one that the peddler never paid.
  claim every way in result { rises_within(way, 1, town.bridges.size) }

  all_ways(town, island).filter(way => fits(town, sheet, island, way))
}

pub spec fn lists_ways(town: Town, sheet: Sheet, island: Int, listed: [Way]) -> Bool {
  has_no_others = every way in listed { is_way(town, sheet, island, way) }
  has_no_others and every way: Way {
    if is_way(town, sheet, island, way) { listed.has(way) }
  }
}

// Whether these tolls are a way that's open to someone who looks only at the sheet and this
// island's ledger.
pub spec fn is_way(town: Town, sheet: Sheet, island: Int, way: [Int]) -> Bool {
  makes_up(town, island, way) and fits_sheet(town, sheet, island, way)
}

// Whether a way has a toll for each of the island's bridges and meets its ledger, with toll 1
// alone at the start, the last toll alone at the finish, and all the others in pairs.
pub spec fn makes_up(town: Town, island: Int, way: [Int]) -> Bool {
  count = town.bridges.size
  lone_firsts = if island == town.start { 1 } else { 0 }
  lone_lasts = if island == town.finish { 1 } else { 0 }

  0 <= island < town.totals.size
    and meets(way, town.totals[island])
    and way.size == range_list(0, count).filter(index => town.bridges[index].touches(island)).size
    and way.size >= lone_firsts + lone_lasts
    and (island != town.start or way[0] == 1)
    and (island != town.finish or way[way.size - 1] == count)
    and are_pairs(way[lone_firsts..way.size - lone_lasts], 1 + lone_firsts, count - lone_lasts)
}

spec fn meets(tolls: [Int], total: Int?) -> Bool {
  if total is some(sum) { tolls.sum() == sum } else { true }
}

// Whether the tolls are consecutive pairs from `low..=high`, each pair above the one before.
pub spec fn are_pairs(tolls: [Int], low: Int, high: Int) -> Bool {
  claim if result { rises_within(tolls, low, high) }

  if tolls.size < 2 { return tolls.size == 0 }
  low <= tolls[0] < high and tolls[1] == tolls[0] + 1 and are_pairs(tolls[2..], tolls[0] + 2, high)
}

pub spec fn rises_within(tolls: [Int], low: Int, high: Int) -> Bool {
  every later in 0..tolls.size {
    low <= tolls[later] <= high and every earlier in 0..later { tolls[earlier] < tolls[later] }
  }
}

// Whether a way has each toll that's written at its island, and none that's written elsewhere.
pub spec fn fits_sheet(town: Town, sheet: Sheet, island: Int, way: [Int]) -> Bool {
  sheet.tolls.size == town.bridges.size and every index, bridge in town.bridges {
    if sheet.tolls[index] is some(toll) { way.has(toll) == bridge.touches(island) }
  }
}

fn fits(town: Town, sheet: Sheet, island: Int, way: [Int]) -> Bool {
  require sheet.tolls.size == town.bridges.size
  claim result == fits_sheet(town, sheet, island, way)

  for index, bridge in town.bridges {
    toll = sheet.tolls[index] else continue
    if way.has(toll) != bridge.touches(island) { return false }
  }

  true
}

fn all_ways(town: Town, island: Int) -> List<Way> {
  require 0 <= island < town.totals.size
  claim every answer: Sheet {
    every stops: List<Int> {
      if is_answer(town, answer, stops) {
        any way in result { fits_sheet(town, answer, island, way) }
      }
    }
  } by {
    paid_matches_ledger(town, answer, stops, island)
    only_the_ends_are_unpaired(stops, island)
  }

  claim every way in result { makes_up(town, island, way) }
  claim every way: Way {
    if makes_up(town, island, way) { result.has(way) }
  } by {
    lone_tolls_come_off(town, island, way)
  }

  claim result.all_distinct(way => way)

  first: List<Int> = if island == town.start { [1] } else { [] }
  last: List<Int> = if island == town.finish { [town.last_toll()] } else { [] }
  count = town.bridges_at(island).size - first.size - last.size
  total = town.totals[island].map(whole => whole - first.sum() - last.sum())
  pairings(count, total, 1 + first.size, town.last_toll() - last.size)
    .map(pairs => first + pairs + last)
}

// Every way to make `total` from `count` tolls in `low..=high` that come in consecutive pairs.
fn pairings(count: Int, total: Int?, low: Int, high: Int) -> List<List<Int>> {
  claim every stops: List<Int> {
    every island: Int {
      if only_passes(stops, island, low, high) {
        tolls = paid(stops, island, low, high)
        if tolls.size == count and meets(tolls, total) { result.has(tolls) }
      }
    }
  }

  claim every tolls in result {
    tolls.size == count and meets(tolls, total) and are_pairs(tolls, low, high)
  }

  claim every tolls: List<Int> {
    if tolls.size == count and meets(tolls, total) and are_pairs(tolls, low, high) {
      result.has(tolls)
    }
  }

  claim result.all_distinct(tolls => tolls)

  if count <= 0 {
    return if count == 0 and total is none | some(0) { [[]] } else { [] }
  }

  if low >= high or (total is some(sum) and sum < count * low) { return [] }

  with_low = pairings(count - 2, total.map(sum => sum - (2 * low + 1)), low + 2, high)
  with_low.map(rest => [low, low + 1] + rest) + pairings(count, total, low + 1, high)
}
