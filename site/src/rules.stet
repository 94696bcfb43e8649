// What it takes for a sheet to solve a town.
import ./sheet { Sheet }
import ./town { Bridge, Town }

pub spec fn joins(bridge: Bridge, from: Int, to: Int) -> Bool {
  (bridge.a == from and bridge.b == to) or (bridge.a == to and bridge.b == from)
}

// The rules of the puzzle, as SPEC.md gives them. `stops[n]` is the island where the peddler stands
// after paying toll n, so he sets out from `stops[0]`. No Sheet has a toll twice.
pub spec fn is_answer(town: Town, sheet: Sheet, stops: [Int]) -> Bool {
  if not is_walk(town, sheet, stops) { return false }

  every island, total in town.totals {
    touching = range_list(0, town.bridges.size).filter(index => town.bridges[index].touches(island))
    total is none or touching.sum(index => sheet.tolls[index] else 0) == total
  }
}

pub spec fn is_walk(town: Town, sheet: Sheet, stops: [Int]) -> Bool {
  count = town.bridges.size
  if sheet.tolls.size != count or stops.size != count + 1 { return false }

  has_every_toll = every toll in 1..=count { sheet.has(toll) }
  is_continuous = every index, bridge in town.bridges {
    sheet.tolls[index] is some(toll) and joins(bridge, stops[toll - 1], stops[toll])
  }

  has_every_toll and is_continuous and stops[0] == town.start and stops[count] == town.finish
}

// Whether everything that's written on a sheet is in the answer too.
pub spec fn agrees(sheet: Sheet, answer: Sheet) -> Bool {
  sheet.tolls.size == answer.tolls.size
    and every index, written in sheet.tolls { written is none or written == answer.tolls[index] }
}

// The sum of the tolls that are written on an island's bridges.
pub spec fn written_at(town: Town, sheet: Sheet, island: Int) -> Int {
  require sheet.tolls.size == town.bridges.size

  touching = range_list(0, town.bridges.size).filter(index => town.bridges[index].touches(island))
  touching.sum(index => sheet.tolls[index] else 0)
}

pub fn takings(town: Town, sheet: Sheet, island: Int) -> Int {
  require sheet.tolls.size == town.bridges.size
  claim result == written_at(town, sheet, island)

  town.bridges_at(island).sum(bridge => sheet.tolls[bridge] else 0)
}

pub fn blank_bridges(town: Town, sheet: Sheet, island: Int) -> List<Int> {
  require sheet.tolls.size == town.bridges.size
  claim every bridge in result { 0 <= bridge < town.bridges.size }
  claim every bridge, ends in town.bridges {
    result.has(bridge) == (ends.touches(island) and sheet.tolls[bridge] is none)
  }

  town.bridges_at(island).filter(bridge => sheet.tolls[bridge] is none)
}

// Returns the islands that the peddler visits, in order, if the sheet solves the town.
pub fn solved_walk(town: Town, sheet: Sheet) -> List<Int>? {
  require sheet.tolls.size == town.bridges.size

  // A wrong sheet is never accepted.
  claim if result is some(stops) { is_answer(town, sheet, stops) }

  // A right sheet is never refused.
  claim every stops: List<Int> {
    if is_answer(town, sheet, stops) { result is not none }
  }

  for island, total in town.totals {
    if total is not none and takings(town, sheet, island) != total { return none }
  }

  follow_tolls(town, sheet)
}

fn follow_tolls(town: Town, sheet: Sheet) -> List<Int>? {
  require sheet.tolls.size == town.bridges.size
  claim if result is some(walk) { is_walk(town, sheet, walk) }
  claim every walk: List<Int> {
    if is_walk(town, sheet, walk) { result is not none }
  }

  if sheet.tolls.has(none) { return none }

  stops = route(town, sheet)
  if stops.size == town.last_toll() + 1 and stops.last() == town.finish { stops } else { none }
}

// The islands that the peddler visits if he goes by a sheet's tolls, right or wrong, for as long as
// the next one is on a bridge of the island where he stands.
pub fn route(town: Town, sheet: Sheet) -> List<Int> {
  require sheet.tolls.size == town.bridges.size
  claim 1 <= result.size <= town.bridges.size + 1 and result[0] == town.start

  // He skips no toll, and pays each on the bridge where it's written.
  claim every toll in 1..result.size { sheet.has(toll) }
  claim every index, bridge in town.bridges {
    if sheet.tolls[index] is some(toll) and toll < result.size {
      joins(bridge, result[toll - 1], result[toll])
    }
  }

  // He stops only where he can go no further.
  claim every index, bridge in town.bridges {
    if sheet.tolls[index] == result.size { not bridge.touches(result[result.size - 1]) }
  }

  // So a whole walk takes him all the way.
  claim every walk: List<Int> {
    if is_walk(town, sheet, walk) { result.size == walk.size and result.last() == town.finish }
  }

  // Right tolls never lead him astray, so the next toll really does leave the island where he
  // waits.
  claim every answer: Sheet {
    every walk: List<Int> {
      if is_walk(town, answer, walk) and agrees(sheet, answer) {
        result[result.size - 1] == walk[result.size - 1]
      }
    }
  }

  var stops: List<Int> = [town.start]
  for toll in 1..=town.last_toll() {
    // Each toll so far has added one stop, so the claims above hold of the route up to here.
    invariant stops.size == toll and stops[0] == town.start
    invariant every paid in 1..toll { sheet.has(paid) }
    invariant every index, crossed in town.bridges {
      if sheet.tolls[index] is some(paid) and paid < toll {
        joins(crossed, stops[paid - 1], stops[paid])
      }
    }

    invariant every answer: Sheet {
      every walk: List<Int> {
        if is_walk(town, answer, walk) and agrees(sheet, answer) {
          walk[toll - 1] == stops[toll - 1]
        }
      }
    }

    here = stops[toll - 1]
    bridge = town.bridges[sheet.bridge_with(toll) else break]
    if not bridge.touches(here) { break }
    stops.push(bridge.across_from(here))
  }

  stops
}
