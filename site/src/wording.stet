// How the hints and the ledgers speak of an island's tolls.
import ./town { Town, island_name }
import ./ways { Way }

pub fn pairing_rule(town: Town, island: Int) -> Text {
  name = island_name(island)
  last = town.last_toll()
  rest = if town.bridges_at(island).size > 2 { ", and only the rest pair up" } else { "" }
  match town.role_of(island) {
    :start => "{name} is the start, so toll 1 stands alone there{rest}."
    :finish => "{name} is the finish, so toll {last} stands alone there{rest}."
    :both_ends =>
      "{name} is the start and the finish, so tolls 1 and {last} stand alone there{rest}."
    :on_the_way => "He only passed through {name}, so its tolls pair up."
  }
}

// Writes a way with a term for each visit, as in "1 + (4+5)".
pub fn way_text(town: Town, island: Int, way: [Int]) -> Text {
  way_terms(town, island, way).join(" + ")
}

// The terms that all of these ways have.
pub fn shared_terms(town: Town, island: Int, ways: [Way]) -> List<Text> {
  terms_by_way = ways.map(way => way_terms(town, island, way))
  first = terms_by_way.first() else return []
  first.filter(term => terms_by_way.all(terms => terms.has(term)))
}

fn way_terms(town: Town, island: Int, way: [Int]) -> List<Text> {
  from = if island == town.start { 1 } else { 0 }
  to = if island == town.finish { way.size - 1 } else { way.size }
  var terms = way[..from].map(toll => "{toll}")
  for pair in way[from..to].chunks(2) { terms.push("({pair[0]}+{pair[1]})") }
  terms.append(way[to..].map(toll => "{toll}"))
  terms
}

// Writes rising numbers with their runs shortened, as in "2–5, 9".
pub fn runs_text(numbers: [Int]) -> Text {
  firsts = numbers.filter(number => not numbers.has(number - 1))
  lasts = numbers.filter(number => not numbers.has(number + 1))
  runs = List.filled_by(firsts.size, run => {
    if firsts[run] == lasts[run] { "{firsts[run]}" } else { "{firsts[run]}–{lasts[run]}" }
  })

  runs.join(", ")
}

pub fn coins(count: Int) -> Text { count.with_noun("coin", "coins") }

pub fn numbers_text(numbers: [Int], separator: Str) -> Text {
  numbers.map(number => "{number}").join(separator)
}
