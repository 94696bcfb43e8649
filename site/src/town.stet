// A town is all that the player is told: its bridges, its ledgers, and where the walk began and
// ended. Islands and bridges are known by their positions, and islands are counted row by row.

pub data Bridge { a: Int, b: Int } where a != b

pub fn Bridge.touches(self, island: Int) -> Bool { @a == island or @b == island }

// Where someone who steps onto the bridge from `island` steps off it.
pub fn Bridge.across_from(self, island: Int) -> Int {
  if @a == island { @b } else { @a }
}

// A smudged ledger's total is none, so nothing that works from a town can give it away.
pub data Town { columns: Int, bridges: List<Bridge>, totals: List<Int?>, start: Int, finish: Int }
  where bridges.size >= 2,
    bridges.all(bridge => 0 <= bridge.a < totals.size and 0 <= bridge.b < totals.size)

pub fn Town.island_count(self) -> Int { @totals.size }

pub fn Town.last_toll(self) -> Int { @bridges.size }

pub fn Town.is_smudged(self, island: Int) -> Bool { @totals[island] is none }

// Two bridges are twins if they join the same two islands.
pub spec fn has_no_twins(town: Town) -> Bool {
  every index, bridge in town.bridges {
    every other, ends in town.bridges {
      if bridge.touches(ends.a) and bridge.touches(ends.b) { index == other }
    }
  }
}

pub fn Town.has_twins(self) -> Bool {
  claim result == not has_no_twins(self)

  for index, bridge in @bridges {
    for other, ends in @bridges {
      if index != other and bridge.touches(ends.a) and bridge.touches(ends.b) { return true }
    }
  }

  false
}

pub type Role = start | finish | both_ends | on_the_way

pub fn Town.role_of(self, island: Int) -> Role {
  // The troll says that all of an island's tolls pair up only if it's on the way.
  claim (result is :start | :both_ends) == (island == @start)
  claim (result is :finish | :both_ends) == (island == @finish)

  match (island == @start, island == @finish) {
    (true, true) => :both_ends
    (true, false) => :start
    (false, true) => :finish
    (false, false) => :on_the_way
  }
}

pub fn Town.bridges_at(self, island: Int) -> List<Int> {
  claim result == range_list(0, @bridges.size).filter(index => @bridges[index].touches(island))

  var found = List<Int>()
  for index, bridge in @bridges {
    if bridge.touches(island) { found.push(index) }
  }

  found
}

const island_names: List<Text> = [
  "Alder", "Brine", "Coot", "Dock", "Eel", "Fen", "Gull", "Heron", "Ivy", "Jetty", "Kiln", "Lark",
  "Mill", "Newt", "Otter", "Pike",
]

// The names run through the alphabet, so that one is easy to find on the map.
pub fn island_name(island: Int) -> Text { island_names[island] }

pub fn Bridge.name(self) -> Text { "{island_name(@a)}–{island_name(@b)}" }

// What so many payments come to, when each is a coin more than the last.
pub fn rising_total(count: Int) -> Int {
  claim if count >= 0 { result == range_list(1, count + 1).sum() } by { rising_sum(count) }

  count * (count + 1) / 2
}

proof fn rising_sum(count: Int) {
  require count >= 0
  claim 2 * range_list(1, count + 1).sum() == count * (count + 1)

  if count > 0 { rising_sum(count - 1) }
}
