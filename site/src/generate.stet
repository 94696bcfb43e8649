// Makes a town by letting a peddler wander over a grid, and building a bridge wherever he goes.
import random { Rng }
import ./puzzle { Puzzle }
import ./town { Bridge, Town }

// A fourth visit would give an island more ways than a person can think through.
const most_visits = 3

pub data Plan {
  columns: Int,
  rows: Int,
  bridge_count: Int,
  is_round_trip: Bool,
  smudged: List<Int>,
}

// The same plan and seed always give the same puzzle. The plan has to be one that a walk can meet.
pub fn generate(plan: Plan, seed: Int) -> Puzzle {
  var rng = random.new(seed)
  loop {
    stops = wander(plan, edit rng) else continue
    if Puzzle.from_town(town_of_walk(plan, stops)) is some(puzzle) { return puzzle }
  }
}

// Returns none if the peddler gets stuck, misses an island or ends in the wrong place.
fn wander(plan: Plan, edit rng: Rng) -> List<Int>? {
  island_count = plan.columns * plan.rows
  var stops: List<Int> = [rng.below(island_count)]
  for step in 0..plan.bridge_count {
    weights = List.filled_by(island_count, next => appeal(plan, stops, stops[step], next))
    stops.push(try rng.weighted(weights))
  }

  if Set.of(stops).size < island_count { return none }
  if (stops.first() == stops.last()) != plan.is_round_trip { return none }
  stops
}

// How likely the peddler is to go to `next`. He prefers straight bridges and unfamiliar islands.
fn appeal(plan: Plan, stops: [Int], here: Int, next: Int) -> F64 {
  across = (here % plan.columns - next % plan.columns).abs()
  down = (here / plan.columns - next / plan.columns).abs()
  if max(across, down) != 1 { return 0.0 }

  visits = stops.count(stop => stop == next)
  if visits >= most_visits or is_blocked(plan, stops, here, next) { return 0.0 }
  (if across == down { 1.0 } else { 3.0 }) / F64(4.pow(visits))
}

// Two bridges with the same midpoint would either be the same bridge or cross each other.
fn is_blocked(plan: Plan, stops: [Int], here: Int, next: Int) -> Bool {
  for toll in 1..stops.size {
    if midpoint(plan, stops[toll - 1], stops[toll]) == midpoint(plan, here, next) { return true }
  }

  false
}

// It's doubled, to keep it whole.
fn midpoint(plan: Plan, a: Int, b: Int) -> (Int, Int) {
  (a % plan.columns + b % plan.columns, a / plan.columns + b / plan.columns)
}

fn town_of_walk(plan: Plan, stops: [Int]) -> Town {
  var bridges = List<Bridge>(), takings = List.filled(plan.columns * plan.rows, 0)
  for toll in 1..stops.size {
    (from, to) = (stops[toll - 1], stops[toll])
    bridges.push(Bridge { a: min(from, to), b: max(from, to) })
    takings[from] += toll
    takings[to] += toll
  }

  // If they stayed in the order of the walk, the Tab key would give the answer away.
  bridges.sort_by(bridge => (bridge.a, bridge.b))
  totals = List.filled_by(takings.size, island => if plan.smudged.has(island) {
    none
  } else {
    some(takings[island])
  })

  Town { columns: plan.columns, bridges, totals, start: stops[0], finish: stops[stops.size - 1] }
}
