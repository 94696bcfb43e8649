// The ways that a sheet can plainly break a rule. None of them takes the answer to see.
import ./rules { agrees, is_answer, is_walk, written_at }
import ./sheet { Sheet }
import ./town { Town, has_no_twins }

part lemmas/faults

pub type Fault =
  | wrong_start
  | wrong_finish
  // This toll's bridge doesn't meet the next one's.
  | gap(toll: Int)
  // The peddler would step on and off this toll's bridge at the same end.
  | turns_back(toll: Int)
  | wrong_total(island: Int)

pub spec fn has_fault(town: Town, sheet: Sheet, fault: Fault) -> Bool {
  require sheet.tolls.size == town.bridges.size

  last = town.bridges.size
  match fault {
    :wrong_start => sheet.has(1) and not is_at(town, sheet, 1, town.start)
    :wrong_finish => sheet.has(last) and not is_at(town, sheet, last, town.finish)
    :gap(toll) => sheet.has(toll)
      and sheet.has(toll + 1)
      and every island: Int { not stands(town, sheet, toll, island) }
    :turns_back(toll) => sheet.has(toll) and any island: Int {
      stands(town, sheet, toll - 1, island) and stands(town, sheet, toll, island)
    }
    :wrong_total(island) => 0 <= island < town.totals.size
      and town.totals[island] is some(total)
      and if has_blank(town, sheet, island) {
        written_at(town, sheet, island) >= total
      } else {
        written_at(town, sheet, island) != total
      }
  }
}

// Whether the walk has a fault as he takes this toll's bridge, or goes on to the next.
pub spec fn breaks_at(town: Town, sheet: Sheet, toll: Int) -> Bool {
  require 1 <= toll <= sheet.tolls.size == town.bridges.size

  (toll == 1 and has_fault(town, sheet, :wrong_start))
    or (toll == town.bridges.size and has_fault(town, sheet, :wrong_finish))
    or has_fault(town, sheet, :gap(toll))
    or has_fault(town, sheet, :turns_back(toll))
}

// Whether the sheet has the peddler on this island between this toll and the next.
pub spec fn stands(town: Town, sheet: Sheet, toll: Int, island: Int) -> Bool {
  if toll == 0 { return island == town.start }
  if toll == town.bridges.size { return island == town.finish }
  is_at(town, sheet, toll, island) and is_at(town, sheet, toll + 1, island)
}

// Whether the toll is written on one of the island's bridges.
pub spec fn is_at(town: Town, sheet: Sheet, toll: Int, island: Int) -> Bool {
  sheet.tolls.size == town.bridges.size and any index, bridge in town.bridges {
    sheet.tolls[index] == toll and (bridge.a == island or bridge.b == island)
  }
}

pub spec fn has_blank(town: Town, sheet: Sheet, island: Int) -> Bool {
  require sheet.tolls.size == town.bridges.size

  any index, bridge in town.bridges { bridge.touches(island) and sheet.tolls[index] is none }
}

pub proof fn right_tolls_have_no_fault(
  town: Town,
  sheet: Sheet,
  answer: Sheet,
  stops: List<Int>,
  fault: Fault,
) {
  require has_no_twins(town), is_answer(town, answer, stops), agrees(sheet, answer)
  claim not has_fault(town, sheet, fault)

  match fault {
    :wrong_start => right_toll_joins_its_stops(town, sheet, answer, stops, 1)
    :wrong_finish => right_toll_joins_its_stops(town, sheet, answer, stops, town.bridges.size)
    :gap(toll) => if sheet.has(toll) and sheet.has(toll + 1) {
      right_toll_joins_its_stops(town, sheet, answer, stops, toll)
      right_toll_joins_its_stops(town, sheet, answer, stops, toll + 1)
      prove stands(town, sheet, toll, stops[toll])
    }
    :turns_back(toll) => if sheet.has(toll) {
      right_toll_joins_its_stops(town, sheet, answer, stops, toll)
      stands_where_he_stood(town, sheet, answer, stops, toll - 1)
      stands_where_he_stood(town, sheet, answer, stops, toll)
    }
    :wrong_total(island) => if 0 <= island < town.totals.size {
      right_tolls_fit_the_ledger(town, sheet, answer, stops, island)
    }
  }
}

pub proof fn full_sheet_with_no_fault_is_an_answer(town: Town, sheet: Sheet) {
  require sheet.tolls.size == town.bridges.size, not sheet.tolls.has(none)
  require every toll in 1..=town.bridges.size { not breaks_at(town, sheet, toll) }
  require every island in 0..town.totals.size { not has_fault(town, sheet, :wrong_total(island)) }
  require town.bridges.size < Size.max_items()  // A list has room for the stops.
  claim any stops: List<Int> { is_answer(town, sheet, stops) }

  count = town.bridges.size
  full_sheet_has_every_toll(sheet)
  prove every toll in 0..=count { stands(town, sheet, toll, stop(town, sheet, toll)) } by {
    stop_is_found(town, sheet, toll)
  }

  stops = range_list(0, count + 1).map(toll => stop(town, sheet, toll))
  unbroken_stops_are_a_walk(town, sheet, stops)
}
