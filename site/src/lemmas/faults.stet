// Why the faults are found on wrong sheets, and on no others.
part of faults

proof fn right_toll_joins_its_stops(
  town: Town,
  sheet: Sheet,
  answer: Sheet,
  stops: List<Int>,
  toll: Int,
) {
  require is_answer(town, answer, stops), agrees(sheet, answer), 1 <= toll <= town.bridges.size
  claim stops[toll - 1] != stops[toll]
  claim every island: Int {
    is_at(town, sheet, toll, island)
      == (sheet.has(toll) and (island == stops[toll - 1] or island == stops[toll]))
  }

  prove answer.has(toll)
}

pub proof fn stands_where_he_stood(
  town: Town,
  sheet: Sheet,
  answer: Sheet,
  stops: List<Int>,
  toll: Int,
) {
  require has_no_twins(town), is_answer(town, answer, stops), agrees(sheet, answer)
  require 0 <= toll <= town.bridges.size
  claim every island: Int {
    if stands(town, sheet, toll, island) { island == stops[toll] }
  }

  if 0 < toll < town.bridges.size {
    prove answer.has(toll) and answer.has(toll + 1)

    // To go straight back, he would need a twin of the bridge that he came by.
    prove stops[toll - 1] != stops[toll + 1]
  }
}

// Each blank bridge has at least a coin still to add.
proof fn right_tolls_fit_the_ledger(
  town: Town,
  sheet: Sheet,
  answer: Sheet,
  stops: List<Int>,
  island: Int,
) {
  require is_answer(town, answer, stops), agrees(sheet, answer), 0 <= island < town.totals.size
  claim not has_fault(town, sheet, :wrong_total(island))

  blanks_lower_the_sum(town, sheet, answer, island, town.bridges.size)
}

proof fn blanks_lower_the_sum(town: Town, sheet: Sheet, answer: Sheet, island: Int, count: Int) {
  require agrees(sheet, answer), not answer.tolls.has(none)
  require 0 <= count <= town.bridges.size == sheet.tolls.size

  here = range_list(0, count).filter(index => town.bridges[index].touches(island))
  missing =
    here.sum(index => answer.tolls[index] else 0) - here.sum(index => sheet.tolls[index] else 0)
  is_short = any index in 0..count {
    town.bridges[index].touches(island) and sheet.tolls[index] is none
  }

  claim if is_short { missing > 0 } else { missing == 0 }

  if count > 0 { blanks_lower_the_sum(town, sheet, answer, island, count - 1) }
}

proof fn full_sheet_has_every_toll(sheet: Sheet) {
  require not sheet.tolls.has(none)
  claim every toll in 1..=sheet.tolls.size { sheet.has(toll) }

  pigeonhole_in_range(sheet.tolls, written => written else 0, 1, sheet.tolls.size + 1)
}

// An island where the sheet has him stand after this toll, if there is one.
spec fn stop(town: Town, sheet: Sheet, toll: Int) -> Int {
  claim result == town.start or result == town.finish or 0 <= result <= town.totals.size

  if toll == 0 { return town.start }
  if toll == town.bridges.size { return town.finish }
  range_list(0, town.totals.size).first_where(island => stands(town, sheet, toll, island)) else 0
}

proof fn stop_is_found(town: Town, sheet: Sheet, toll: Int) {
  require 0 <= toll <= town.bridges.size == sheet.tolls.size
  require every paid in 1..=town.bridges.size {
    sheet.has(paid) and not breaks_at(town, sheet, paid)
  }

  claim stands(town, sheet, toll, stop(town, sheet, toll))

  if 0 < toll < town.bridges.size {
    prove every island: Int {
      if stands(town, sheet, toll, island) {
        0 <= island < town.totals.size and range_list(0, town.totals.size)[island] == island
      }
    }
  }
}

proof fn unbroken_stops_are_a_walk(town: Town, sheet: Sheet, stops: [Int]) {
  require stops.size - 1 == town.bridges.size == sheet.tolls.size, not sheet.tolls.has(none)
  require every toll in 1..=town.bridges.size {
    sheet.has(toll) and not breaks_at(town, sheet, toll)
  }

  require every toll in 0..=town.bridges.size { stands(town, sheet, toll, stops[toll]) }
  claim is_walk(town, sheet, stops)
}
