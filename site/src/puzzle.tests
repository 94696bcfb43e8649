import ./samples { bow_tie, bridges, ladder, ladder_tolls, sheet_of }

expect Puzzle.from_town(ladder())?.answer == sheet_of(ladder_tolls)

// With no ledger to read, this round trip could be walked either way.
expect Puzzle.from_town(Town { ..bow_tie(), totals: List<Int?>.filled(6, none) }) is none

test "a town with twin bridges, or with no answer, is no puzzle" {
  twins = Town {
    columns: 2,
    bridges: bridges([(0, 1), (1, 0)]),
    totals: [3, 3],
    start: 0,
    finish: 0,
  }

  expect twins.has_twins() and Puzzle.from_town(twins) is none
  expect Puzzle.from_town(Town { ..ladder(), finish: 5 }) is none
}
