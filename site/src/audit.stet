// Finds where a sheet plainly breaks a rule. It doesn't look at the answer, so it gives nothing
// away.
import ./rules { blank_bridges, takings }
import ./sheet { Sheet }
import ./town { Town }

pub type Fault =
  | wrong_start
  | wrong_finish
  // This toll's bridge doesn't meet the next one's.
  | gap(toll: Int)
  // The peddler would step on and off this toll's bridge at the same end.
  | turns_back(toll: Int)
  | wrong_total(island: Int)

pub type Balance = owing(Int) | balanced | wrong

pub fn balance(town: Town, sheet: Sheet, island: Int) -> Balance {
  rest = town.totals[island] - takings(town, sheet, island)
  if blank_bridges(town, sheet, island).is_empty() {
    if rest == 0 { :balanced } else { :wrong }
  } else {
    if rest > 0 { :owing(rest) } else { :wrong }
  }
}

pub fn faults(town: Town, sheet: Sheet) -> List<Fault> {
  var found = List<Fault>()
  for toll in 1..=town.last_toll() {
    if fault_at(town, sheet, toll) is some(fault) { found.push(fault) }
  }

  for island in 0..town.island_count() {
    if balance(town, sheet, island) == :wrong { found.push(:wrong_total(island)) }
  }

  found
}

fn fault_at(town: Town, sheet: Sheet, toll: Int) -> Fault? {
  bridge = town.bridges[try sheet.bridge_with(toll)]
  if toll == 1 and not bridge.touches(town.start) { return :wrong_start }
  if toll == town.last_toll() and not bridge.touches(town.finish) { return :wrong_finish }
  if stop_after(town, sheet, toll) is some(stop) {
    if stop_after(town, sheet, toll - 1) == stop { return :turns_back(toll) }
  } else if sheet.has(toll + 1) {
    return :gap(toll)
  }

  none
}

pub fn Fault.blames(self, town: Town, toll: Int) -> Bool {
  match self {
    :wrong_start => toll == 1
    :wrong_finish => toll == town.last_toll()
    :gap(first) => first <= toll <= first + 1
    :turns_back(turning) => toll == turning
    :wrong_total(_) => false
  }
}

// The island that the peddler leaves by a bridge, if the tolls around it show which way he went.
pub fn crossed_from(town: Town, sheet: Sheet, bridge: Int) -> Int? {
  toll = try sheet.tolls[bridge]
  if fault_at(town, sheet, toll) is not none { return none }
  if stop_after(town, sheet, toll - 1) is some(stop) { return stop }
  town.bridges[bridge].across_from(try stop_after(town, sheet, toll))
}

// Where the sheet has the peddler stand between this toll and the next.
fn stop_after(town: Town, sheet: Sheet, toll: Int) -> Int? {
  if toll == 0 { return town.start }
  if toll == town.last_toll() { return town.finish }
  arrival = town.bridges[try sheet.bridge_with(toll)]
  departure = town.bridges[try sheet.bridge_with(toll + 1)]
  [arrival.a, arrival.b].first_where(island => departure.touches(island))
}
