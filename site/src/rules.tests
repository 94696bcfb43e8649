import ./samples { bow_tie, bow_tie_tolls, bridges, ladder, ladder_tolls, sheet_of }

expect solved_walk(ladder(), sheet_of(ladder_tolls)) == some([1, 4, 3, 0, 1, 2, 5, 4])
expect solved_walk(bow_tie(), sheet_of(bow_tie_tolls)) == some([1, 0, 3, 1, 2, 5, 4, 1])

test "a sheet with a blank bridge is refused" {
  var sheet = sheet_of(ladder_tolls)
  sheet.erase(each(0..7))
  expect solved_walk(ladder(), sheet) is none
}

test "a walk that doesn't match the ledgers is refused" {
  expect solved_walk(ladder(), sheet_of([5, 6, 4, 1, 3, 7, 2])) is none
}

test "tolls that match the ledgers, and each touch the next, needn't be a walk" {
  star = Town {
    columns: 2,
    bridges: bridges([(0, 1), (0, 2), (0, 3)]),
    totals: [6, 1, 2, 3],
    start: 1,
    finish: 3,
  }

  expect solved_walk(star, sheet_of([1, 2, 3])) is none
}

test "a walk has to begin at the start and end at the finish" {
  expect solved_walk(Town { ..ladder(), start: 4 }, sheet_of(ladder_tolls)) is none
  expect solved_walk(Town { ..ladder(), finish: 5 }, sheet_of(ladder_tolls)) is none
}

fn ladder_route(tolls: [Int]) -> List<Int> { route(ladder(), sheet_of(tolls)) }

test "he can't set out unless toll 1 is on a bridge of the start" {
  expect ladder_route([0, 0, 0, 0, 0, 0, 0]) == [1]
  expect ladder_route([0, 1, 0, 0, 0, 0, 0]) == [1]
  expect ladder_route([0, 0, 0, 2, 0, 3, 0]) == [1]
}

test "his route ends at a toll that's missing, or at the end of the bridge that he's left" {
  expect ladder_route([4, 0, 5, 1, 6, 2, 7]) == [1, 4, 3]
  expect ladder_route([0, 0, 0, 1, 0, 2, 3]) == [1, 4, 3]
}

test "his route follows wrong tolls as well as right ones" {
  expect ladder_route(ladder_tolls) == [1, 4, 3, 0, 1, 2, 5, 4]
  expect ladder_route([0, 0, 1, 0, 2, 0, 3]) == [1, 2, 5, 4]
  expect ladder_route([1, 2, 5, 4, 6, 3, 7]) == [1, 0, 3, 4, 1, 2, 5, 4]
}
