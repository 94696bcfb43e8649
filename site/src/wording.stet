// How the hints and the ledgers speak of an island's tolls.
import ./splits { Split }
import ./town { Town, island_name }

pub fn pairing_rule(town: Town, island: Int) -> Text {
  name = island_name(island)
  last = town.last_toll()
  rest = if town.bridges_at(island).size > 2 { ", and only the rest pair up" } else { "" }
  match town.role_of(island) {
    :start => "{name} is the start, so toll 1 stands alone there{rest}."
    :finish => "{name} is the finish, so toll {last} stands alone there{rest}."
    :both_ends =>
      "{name} is the start and the finish, so tolls 1 and {last} stand alone there{rest}."
    :on_the_way => "He only passed through {name}, so its tolls pair up."
  }
}

// Writes a split with a term for each visit, as in "1 + (4+5)".
pub fn split_text(town: Town, island: Int, split: [Int]) -> Text {
  split_terms(town, island, split).join(" + ")
}

// The terms that all of these splits have.
pub fn shared_terms(town: Town, island: Int, splits: [Split]) -> List<Text> {
  ways = splits.map(split => split_terms(town, island, split))
  first = ways.first() else return []
  first.filter(term => ways.all(way => way.has(term)))
}

fn split_terms(town: Town, island: Int, split: [Int]) -> List<Text> {
  from = if island == town.start { 1 } else { 0 }
  to = if island == town.finish { split.size - 1 } else { split.size }
  var terms = split[..from].map(toll => "{toll}")
  for pair in split[from..to].chunks(2) { terms.push("({pair[0]}+{pair[1]})") }
  terms.append(split[to..].map(toll => "{toll}"))
  terms
}

// Writes rising numbers with their runs shortened, as in "2–5, 9".
pub fn runs_text(numbers: [Int]) -> Text {
  firsts = numbers.filter(number => not numbers.has(number - 1))
  lasts = numbers.filter(number => not numbers.has(number + 1))
  runs = List.filled_by(firsts.size, run => {
    if firsts[run] == lasts[run] { "{firsts[run]}" } else { "{firsts[run]}–{lasts[run]}" }
  })

  runs.join(", ")
}

pub fn coins(count: Int) -> Text { count.with_noun("coin", "coins") }

pub fn numbers_text(numbers: [Int], separator: Str) -> Text {
  numbers.map(number => "{number}").join(separator)
}
