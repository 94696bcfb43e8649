// Finds where a sheet plainly breaks a rule. It doesn't look at the answer, so it gives nothing
// away.
import ./faults {
  Fault, breaks_at, full_sheet_with_no_fault_is_an_answer, has_blank, has_fault,
  right_tolls_have_no_fault, stands, stands_where_he_stood,
}
import ./rules { agrees, blank_bridges, is_answer, takings, written_at }
import ./sheet { Sheet }
import ./town { Town, has_no_twins }

pub type Balance = owing(Int) | balanced | wrong | smudged

pub fn balance(town: Town, sheet: Sheet, island: Int) -> Balance {
  require sheet.tolls.size == town.bridges.size, 0 <= island < town.totals.size
  claim (result == :wrong) == has_fault(town, sheet, :wrong_total(island))
  claim (result == :smudged) == (town.totals[island] is none)
  claim if result == :balanced { not has_blank(town, sheet, island) }
  claim if result is :owing(owed) {
    has_blank(town, sheet, island) and town.totals[island] == owed + written_at(town, sheet, island)
  }

  total = town.totals[island] else return :smudged
  rest = total - takings(town, sheet, island)
  if blank_bridges(town, sheet, island).is_empty() {
    if rest == 0 { :balanced } else { :wrong }
  } else {
    if rest > 0 { :owing(rest) } else { :wrong }
  }
}

pub fn faults(town: Town, sheet: Sheet) -> List<Fault> {
  require sheet.tolls.size == town.bridges.size

  // Each complaint is true, and there is one whenever the sheet has a fault.
  claim every fault in result { has_fault(town, sheet, fault) }
  claim every toll in 1..=town.bridges.size {
    if has_no_twins(town) and breaks_at(town, sheet, toll) { not result.is_empty() }
  }

  claim every island in 0..town.totals.size {
    if has_fault(town, sheet, :wrong_total(island)) { result.has(:wrong_total(island)) }
  }

  var found = List<Fault>()
  for toll in 1..=town.last_toll() {
    if fault_at(town, sheet, toll) is some(fault) { found.push(fault) }
  }

  for island in 0..town.island_count() {
    if balance(town, sheet, island) == :wrong { found.push(:wrong_total(island)) }
  }

  found
}

fn fault_at(town: Town, sheet: Sheet, toll: Int) -> Fault? {
  require 1 <= toll <= sheet.tolls.size == town.bridges.size
  claim if result is some(fault) {
    has_fault(town, sheet, fault) and breaks_at(town, sheet, toll)
  }

  claim if result is some(:gap(first)) { first == toll }
  claim if has_fault(town, sheet, :gap(toll)) {
    result == Fault.gap(toll) or (toll == 1 and result == Fault.wrong_start)
  }

  claim if result is none and has_no_twins(town) { not breaks_at(town, sheet, toll) }

  bridge = town.bridges[try sheet.bridge_with(toll)]
  if toll == 1 and not bridge.touches(town.start) { return :wrong_start }
  if toll == town.last_toll() and not bridge.touches(town.finish) { return :wrong_finish }
  if stop_after(town, sheet, toll) is some(stop) {
    if stop_after(town, sheet, toll - 1) == stop { return :turns_back(toll) }
  } else if sheet.has(toll + 1) {
    return :gap(toll)
  }

  none
}

// The bridges that are marked in red. An island is marked if its balance is wrong.
pub fn marked_bridges(town: Town, sheet: Sheet) -> List<Int> {
  require sheet.tolls.size == town.bridges.size

  // Each has a toll that's part of a fault, and each fault in the walk marks its toll.
  claim every bridge in result {
    0 <= bridge < sheet.tolls.size
      and sheet.tolls[bridge] is some(toll)
      and (breaks_at(town, sheet, toll) or has_fault(town, sheet, :gap(toll - 1)))
  }

  claim every bridge, written in sheet.tolls {
    if has_no_twins(town) and written is some(toll) and breaks_at(town, sheet, toll) {
      result.has(bridge)
    }
  }

  // A gap marks its second toll too, unless the first is toll 1 and that has missed the start.
  claim every bridge, written in sheet.tolls {
    if written is some(toll) and has_fault(town, sheet, :gap(toll - 1)) {
      result.has(bridge) or (toll == 2 and has_fault(town, sheet, :wrong_start))
    }
  }

  var marked = List<Int>()
  for bridge, written in sheet.tolls {
    toll = written else continue
    follows_gap = toll > 1 and fault_at(town, sheet, toll - 1) is some(:gap(_))
    if follows_gap or fault_at(town, sheet, toll) is not none { marked.push(bridge) }
  }

  marked
}

pub proof fn right_tolls_are_never_marked(
  town: Town,
  sheet: Sheet,
  answer: Sheet,
  stops: List<Int>,
) {
  require has_no_twins(town), is_answer(town, answer, stops), agrees(sheet, answer)
  claim faults(town, sheet).is_empty() and marked_bridges(town, sheet).is_empty()
  claim every island in 0..town.totals.size { balance(town, sheet, island) != :wrong }

  prove every fault: Fault { not has_fault(town, sheet, fault) } by {
    right_tolls_have_no_fault(town, sheet, answer, stops, fault)
  }
}

// So nobody fills every bridge and is left with neither a replay nor a mark and a complaint.
pub proof fn full_wrong_sheet_is_marked(town: Town, sheet: Sheet) {
  require has_no_twins(town), sheet.tolls.size == town.bridges.size, not sheet.tolls.has(none)
  require town.bridges.size < Size.max_items()  // A list has room for the stops.
  require every stops: List<Int> { not is_answer(town, sheet, stops) }
  claim not faults(town, sheet).is_empty()
  claim if every island in 0..town.totals.size {
    balance(town, sheet, island) returns state and state != :wrong
  } {
    not marked_bridges(town, sheet).is_empty()
  }

  is_unbroken = every toll in 1..=town.bridges.size { not breaks_at(town, sheet, toll) }
  adds_up = every island in 0..town.totals.size { not has_fault(town, sheet, :wrong_total(island)) }
  if is_unbroken and adds_up { full_sheet_with_no_fault_is_an_answer(town, sheet) }
}

// The island that the peddler leaves by a bridge, if the tolls around it show which way he went.
pub fn crossed_from(town: Town, sheet: Sheet, bridge: Int) -> Int? {
  require 0 <= bridge < sheet.tolls.size == town.bridges.size

  // An arrow runs along its own bridge, the way that the sheet has him go.
  claim if result is some(island) {
    ends = town.bridges[bridge]
    ends.touches(island)
      and sheet.tolls[bridge] is some(toll)
      and (stands(town, sheet, toll - 1, island)
        or stands(town, sheet, toll, ends.across_from(island)))
  }

  // A toll has one just when it's next to another or to an end of the walk, and has no fault.
  claim if has_no_twins(town) {
    (result is not none)
      == (sheet.tolls[bridge] is some(toll)
        and not breaks_at(town, sheet, toll)
        and any island: Int {
          stands(town, sheet, toll - 1, island) or stands(town, sheet, toll, island)
        })
  }

  toll = try sheet.tolls[bridge]
  if fault_at(town, sheet, toll) is not none { return none }
  if stop_after(town, sheet, toll - 1) is some(stop) { return stop }
  town.bridges[bridge].across_from(try stop_after(town, sheet, toll))
}

pub proof fn arrows_on_right_tolls_point_his_way(
  town: Town,
  sheet: Sheet,
  answer: Sheet,
  stops: List<Int>,
  bridge: Int,
  toll: Int,
) {
  require has_no_twins(town), is_answer(town, answer, stops), agrees(sheet, answer)
  require 0 <= bridge < sheet.tolls.size, sheet.tolls[bridge] == toll
  claim if crossed_from(town, sheet, bridge) is some(island) { island == stops[toll - 1] }

  // The arrow is drawn from the stop before the toll, or the one after, and both are his real ones.
  stands_where_he_stood(town, sheet, answer, stops, toll - 1)
  stands_where_he_stood(town, sheet, answer, stops, toll)
}

// Where the sheet has the peddler stand between this toll and the next.
fn stop_after(town: Town, sheet: Sheet, toll: Int) -> Int? {
  require 0 <= toll <= sheet.tolls.size == town.bridges.size
  claim if result is some(island) { stands(town, sheet, toll, island) }
  claim every island: Int {
    if stands(town, sheet, toll, island) {
      result is not none and (result == island or not has_no_twins(town))
    }
  }

  if toll == 0 { return town.start }
  if toll == town.last_toll() { return town.finish }
  arrival = town.bridges[try sheet.bridge_with(toll)]
  departure = town.bridges[try sheet.bridge_with(toll + 1)]
  [arrival.a, arrival.b].first_where(island => departure.touches(island))
}
