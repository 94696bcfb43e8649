import ./atlas { Place }
import ./samples { bow_tie, ladder }
import ./sheet { Sheet }
import ./ways { possible_ways }

expect way_text(ladder(), 2, [5, 6]) == "(5+6)"
expect way_text(ladder(), 1, [1, 4, 5]) == "1 + (4+5)"
expect way_text(ladder(), 4, [1, 2, 7]) == "(1+2) + 7"
expect way_text(bow_tie(), 1, [1, 3, 4, 7]) == "1 + (3+4) + 7"
expect runs_text([2, 3, 4, 5, 9, 11, 12]) == "2–5, 9, 11–12"

expect pairing_rule(bow_tie(), 1)
  == "Brine is the start and the finish, so tolls 1 and 7 stand alone there, and only the rest pair up."

// This round trip's home has just the two lone tolls.
expect pairing_rule(Place { rank: :hamlet, number: 4 }.puzzle().town, 4)
  == "Eel is the start and the finish, so tolls 1 and 7 stand alone there."

// The visits on which the peddler would pay just these tolls, if he could.
fn visits(town: Town, island: Int, tolls: [Int]) -> Text? {
  var terms = List<Text>(), arrival: Int? = none
  if island == town.start { arrival = 0 }
  for toll in 1..=town.bridges.size {
    if arrival is some(before) {
      if not tolls.has(toll) { return none }
      terms.push(if before == 0 { "{toll}" } else { "({before}+{toll})" })
      arrival = none
    } else if tolls.has(toll) {
      arrival = toll
    }
  }

  if (arrival is not none) != (island == town.finish) { return none }
  if arrival is some(last) { terms.push("{last}") }
  terms.join(" + ")
}

fn choices(size: Int, highest: Int) -> List<List<Int>> {
  if size == 0 { return [[]] }
  if highest < size { return [] }
  choices(size, highest - 1) + choices(size - 1, highest - 1).map(rest => rest + [highest])
}

test "the ways that are shown are those that trying every set of tolls finds" {
  town = Place { rank: each(:hamlet, :village, :wet_village), number: each(1..=12) }.puzzle().town
  for island, total in town.totals {
    size = town.bridges.count(bridge => bridge.a == island or bridge.b == island)
    found = choices(size, town.bridges.size)
      .filter(tolls => total is none or tolls.sum() == total)
      .filter_map(tolls => visits(town, island, tolls))
    ways = possible_ways(town, Sheet(town.bridges.size), island)
    expect ways.map(way => way_text(town, island, way)).sorted() == found.sorted()
  }
}
