// The story of the walk. A moment in it is the number of bridges `walked`, which may be a fraction.
import ./layout { Point, island_center }
import ./rules { joins, route, solved_walk, takings, written_at }
import ./sheet { Sheet }
import ./town { Town }

// The peddler's decline, in order.
pub type Plight = jaunty | puzzled | panless | packless | hatless | bootless | ruined

pub fn Plight.has_reached(self, other: Plight) -> Bool { Int(self) >= Int(other) }

// How dark the day has become, from 0 to 1.
pub fn Plight.gloom(self) -> F64 { F64(Int(self)) / F64(Int(Plight.ruined)) }

// It's the last toll that ruins him, however many there are.
pub fn plight(paid: Int, last_toll: Int) -> Plight {
  require 0 <= paid <= last_toll, last_toll > 0
  claim (result == :ruined) == (paid == last_toll)
  claim if paid == 0 { result == :jaunty }

  Plight.all[paid * (Plight.all.size - 1) / last_toll]
}

pub proof fn he_never_cheers_up(paid: Int, paid_later: Int, last_toll: Int) {
  require 0 <= paid <= paid_later <= last_toll, last_toll > 0
  claim Int(plight(paid, last_toll)) <= Int(plight(paid_later, last_toll))
}

// So he can't stay jaunty all the way and lose everything at the last bridge.
pub proof fn he_skips_no_plight(paid: Int, last_toll: Int) {
  require 0 <= paid < last_toll, last_toll >= 6
  claim Int(plight(paid + 1, last_toll)) <= Int(plight(paid, last_toll)) + 1
}

// The claims on floats need a limit to the town's size, and leave a little room for rounding.
pub spec fn is_moment(town: Town, walked: F64) -> Bool {
  town.bridges.size <= 1000 and 0.0 <= walked <= 1000.0 and walked <= F64(town.bridges.size)
}

// He pays in the middle of each bridge.
pub fn tolls_paid(town: Town, walked: F64) -> Int {
  claim 0 <= result <= town.bridges.size
  claim if is_moment(town, walked) { (F64(result) - walked).abs() <= 0.500001 } by {
    prove (walked.round() - walked).abs() <= 0.500001
  }

  walked.round().to_int_clamped(0, town.last_toll())
}

pub fn sheet_so_far(sheet: Sheet, paid: Int) -> Sheet {
  // It has the tolls that have been paid, each on its own bridge, and no others.
  claim result.tolls.size == sheet.tolls.size
  claim every bridge, written in sheet.tolls {
    result.tolls[bridge] == (if written is some(toll) and toll <= paid { written } else { none })
  }

  var so_far = Sheet(sheet.tolls.size)
  for bridge, written in sheet.tolls {
    if written is some(toll) and toll <= paid { so_far.write(bridge, toll) }
  }

  so_far
}

// The town with each smudged total inked back in, if the last of that island's tolls has been paid.
pub fn town_so_far(town: Town, sheet: Sheet, paid: Int) -> Town {
  require sheet.tolls.size == town.bridges.size
  claim result == Town { ..town, totals: result.totals } and result.totals.size == town.totals.size
  claim every island, total in town.totals {
    is_paid_up = every index, bridge in town.bridges {
      if bridge.touches(island) { sheet.tolls[index] is some(toll) and toll <= paid }
    }

    if total is none and is_paid_up {
      result.totals[island] == written_at(town, sheet, island)
    } else {
      result.totals[island] == total
    }
  }

  totals = List.filled_by(town.island_count(), island => {
    is_due = town.is_smudged(island) and is_paid_up_at(town, sheet, island, paid)
    if is_due { some(takings(town, sheet, island)) } else { town.totals[island] }
  })

  Town { ..town, totals }
}

fn is_paid_up_at(town: Town, sheet: Sheet, island: Int, paid: Int) -> Bool {
  town.bridges_at(island).all(bridge => sheet.tolls[bridge] is some(toll) and toll <= paid)
}

// In bridges a second. He hurries through a large town, and slows down as he goes.
pub fn pace(town: Town, walked: F64) -> F64 {
  length = F64(town.last_toll())
  average = length / (13.0 + 0.5 * length)
  average * (1.25 - 0.5 * walked / length)
}

// He's `fraction` of the way over this toll's bridge, from one island to the other.
pub data Crossing { toll: Int, from: Int, to: Int, fraction: F64 }

pub fn crossing(town: Town, stops: [Int], walked: F64) -> Crossing {
  require 2 <= stops.size <= town.bridges.size + 1
  claim 1 <= result.toll < stops.size
  claim result.from == stops[result.toll - 1] and result.to == stops[result.toll]

  // So he takes the tolls in order, and never leaves the bridge.
  claim if is_moment(town, walked) { result.fraction == walked - F64(result.toll - 1) }
  claim if is_moment(town, walked) and walked <= F64(stops.size - 1) {
    -0.000001 <= result.fraction <= 1.000001
  }

  crossed = walked.floor().to_int_clamped(0, stops.size - 2)
  Crossing {
    toll: crossed + 1,
    from: stops[crossed],
    to: stops[crossed + 1],
    fraction: walked - F64(crossed),
  }
}

// He goes by the player's tolls, whether or not they solve the town.
pub proof fn he_crosses_the_bridge_that_has_the_toll(town: Town, sheet: Sheet, walked: F64) {
  require sheet.tolls.size == town.bridges.size, route(town, sheet).size >= 2

  now = crossing(town, route(town, sheet), walked)
  claim any index, bridge in town.bridges {
    sheet.tolls[index] == now.toll and joins(bridge, now.from, now.to)
  }

  prove sheet.has(now.toll)
}

pub proof fn he_crosses_every_bridge_of_a_solved_town(town: Town, sheet: Sheet) {
  require sheet.tolls.size == town.bridges.size, solved_walk(town, sheet) is not none
  claim route(town, sheet).size == town.bridges.size + 1
}

pub data Stance { position: Point, faces_left: Bool }

pub fn stance(town: Town, stops: [Int], walked: F64) -> Stance {
  now = crossing(town, stops, walked)
  (from, to) = (island_center(town, now.from), island_center(town, now.to))
  Stance { position: from.toward(to, now.fraction), faces_left: to.x < from.x }
}

// Neighboring towns get different tellings.
pub fn Plight.lament(self, telling: Int) -> Text { laments(self)[telling % laments(self).size] }

table laments(state: Plight) -> List<Text> {
  :jaunty   => ["Such modest tolls! What a town!", "A fine day for a stroll!", "This troll looks nicer.", "Today I make my fortune!"]
  :puzzled  => ["Wasn’t it cheaper just now?", "Odd. It’s gone up.", "Oh. It’s the same troll.", "A small business expense."]
  :panless  => ["I never liked that pan.", "Cold suppers are healthy.", "He takes pans, it seems.", "One pan sold! Well, seized."]
  :packless => ["There goes the stock.", "Lighter without the pack.", "A peddler of nothing.", "Call it a clearance sale."]
  :hatless  => ["My hat. And now it rains.", "That was Father’s hat.", "It doesn’t even fit him.", "Hats are out of fashion."]
  :bootless => ["Both boots? Both?", "Ow. Splinter. Ow.", "I should have learned to swim.", "I can’t feel my toes."]
  :ruined   => ["The barrel is rented.", "I only came out for milk.", "Same time next week, then.", "Anyone want to buy a barrel?"]
}
