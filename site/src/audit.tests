import ./atlas { Place, TownNumber }
import ./rules { solved_walk }
import ./samples { bow_tie, ladder, sheet_of, wearymouth }

expect faults(ladder(), Sheet(7)) == []
expect faults(ladder(), sheet_of([0, 1, 0, 0, 0, 0, 0])) == [:wrong_start]
expect faults(ladder(), sheet_of([0, 0, 0, 0, 7, 0, 0])) == [:wrong_finish]
expect faults(ladder(), sheet_of([0, 3, 0, 0, 4, 0, 0])) == [:gap(3)]
expect faults(ladder(), sheet_of([2, 0, 0, 1, 0, 0, 0])) == [:turns_back(1)]
expect faults(bow_tie(), sheet_of([2, 0, 4, 3, 0, 0, 0])) == [:turns_back(3)]

test "a gap marks both its tolls, and any other fault in the walk marks one" {
  expect marked_bridges(ladder(), sheet_of([0, 3, 0, 1, 4, 0, 0])) == [1, 4]
  expect marked_bridges(ladder(), sheet_of([0, 1, 5, 0, 7, 0, 0])) == [1, 4]
  expect marked_bridges(bow_tie(), sheet_of([2, 0, 4, 3, 0, 0, 0])) == [3]
}

test "a ledger is wrong once it's used up too soon, or is full and falls short" {
  expect balance(ladder(), sheet_of([0, 3, 0, 0, 0, 0, 0]), 3) == :owing(2)
  expect balance(ladder(), sheet_of([0, 3, 0, 0, 0, 2, 0]), 3) == :balanced
  expect balance(ladder(), sheet_of([0, 5, 0, 0, 0, 0, 0]), 3) == :wrong
  expect balance(ladder(), sheet_of([0, 3, 0, 0, 0, 1, 0]), 3) == :wrong
}

test "a smudged ledger is never owing, balanced or wrong" {
  (by_brine, by_fen) = each((0, 0), (10, 0), (10, 11), (12, 11))
  sheet = sheet_of([0, 0, 0, by_brine, 0, 0, by_fen, 0, 0, 0, 0, 0, 0])
  expect balance(wearymouth(), sheet, 2) == :smudged and faults(wearymouth(), sheet) == []
}

test "two consecutive tolls show the way that he went, and a toll by itself doesn't" {
  sheet = sheet_of([4, 3, 0, 0, 6, 0, 0])
  expect [0, 1, 4].map(bridge => crossed_from(ladder(), sheet, bridge)) == [some(0), some(3), none]
}

test "no part of the answer is faulted" (number: TownNumber, blanks: List<u8>) {
  puzzle = Place { rank: :village, number }.puzzle()
  var sheet = copy puzzle.answer
  for blank in blanks { sheet.erase(blank % 13) }
  expect faults(puzzle.town, sheet) == []
}

fn orderings(count: Int) -> List<List<Int>> {
  if count == 0 { return [[]] }
  orderings(count - 1)
    .flat_map(rest => List.filled_by(count, at => rest[..at].list() + [count] + rest[at..]))
}

test "every full sheet of a hamlet is either solved or has a fault to show" {
  set_time_limit(120s)
  town = Place { rank: :hamlet, number: each(1..=4) }.puzzle().town
  for tolls in orderings(7) {
    sheet = sheet_of(tolls)
    expect faults(town, sheet).is_empty() == (solved_walk(town, sheet) is not none)
  }
}
