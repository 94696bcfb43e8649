// The story of the walk. A moment in it is the number of bridges `walked`, which may be a fraction.
import ./layout { Point, island_center }
import ./sheet { Sheet }
import ./town { Town }

// The peddler's decline, in order.
pub type Plight = jaunty | puzzled | panless | packless | hatless | bootless | ruined

pub fn Plight.has_reached(self, other: Plight) -> Bool { Int(self) >= Int(other) }

// How dark the day has become, from 0 to 1.
pub fn Plight.gloom(self) -> F64 { F64(Int(self)) / F64(Int(Plight.ruined)) }

// It's the last toll that ruins him, however many there are.
pub fn plight(paid: Int, last_toll: Int) -> Plight {
  Plight.all[paid * (Plight.all.size - 1) / last_toll]
}

// He pays in the middle of each bridge.
pub fn tolls_paid(town: Town, walked: F64) -> Int {
  walked.round().to_int_clamped(0, town.last_toll())
}

pub fn sheet_so_far(sheet: Sheet, paid: Int) -> Sheet {
  var so_far = Sheet(sheet.tolls.size)
  for bridge, written in sheet.tolls {
    if written is some(toll) and toll <= paid { so_far.write(bridge, toll) }
  }

  so_far
}

// In bridges a second. He hurries through a large town, and slows down as he goes.
pub fn pace(town: Town, walked: F64) -> F64 {
  length = F64(town.last_toll())
  average = length / (13.0 + 0.5 * length)
  average * (1.25 - 0.5 * walked / length)
}

pub data Stance { position: Point, faces_left: Bool }

pub fn stance(town: Town, stops: [Int], walked: F64) -> Stance {
  crossed = walked.floor().to_int_clamped(0, town.last_toll() - 1)
  from = island_center(town, stops[crossed])
  to = island_center(town, stops[crossed + 1])
  Stance { position: from.toward(to, walked - F64(crossed)), faces_left: to.x < from.x }
}

// Neighboring towns get different tellings.
pub fn Plight.lament(self, telling: Int) -> Text { laments(self)[telling % laments(self).size] }

table laments(state: Plight) -> List<Text> {
  :jaunty   => ["Such modest tolls! What a town!", "A fine day for a stroll!", "This troll looks nicer.", "Today I make my fortune!"]
  :puzzled  => ["Wasn’t it cheaper just now?", "Odd. It’s gone up.", "Oh. It’s the same troll.", "A small business expense."]
  :panless  => ["I never liked that pan.", "Cold suppers are healthy.", "He takes pans, it seems.", "One pan sold! Well, seized."]
  :packless => ["There goes the stock.", "Lighter without the pack.", "A peddler of nothing.", "Call it a clearance sale."]
  :hatless  => ["My hat. And now it rains.", "That was Father’s hat.", "It doesn’t even fit him.", "Hats are out of fashion."]
  :bootless => ["Both boots? Both?", "Ow. Splinter. Ow.", "I should have learned to swim.", "I can’t feel my toes."]
  :ruined   => ["The barrel is rented.", "I only came out for milk.", "Same time next week, then.", "Anyone want to buy a barrel?"]
}
