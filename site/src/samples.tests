// Small towns for the tests, whose ledgers were added up by hand.
import ./sheet { Sheet }
import ./town { Bridge, Town }

// The walk is 1 4 3 0 1 2 5 4.
//
//     (0)-4-(1)-5-(2)
//      3     1     6
//     (3)-2-(4)-7-(5)
pub fn ladder() -> Town {
  Town {
    columns: 3,
    bridges: bridges([(0, 1), (0, 3), (1, 2), (1, 4), (2, 5), (3, 4), (4, 5)]),
    totals: [7, 10, 11, 5, 10, 13],
    start: 1,
    finish: 4,
  }
}

pub const ladder_tolls: List<Int> = [4, 3, 5, 1, 6, 2, 7]

// A round trip, 1 0 3 1 2 5 4 1, which also passes through its home once on the way.
pub fn bow_tie() -> Town {
  Town {
    columns: 3,
    bridges: bridges([(0, 1), (0, 3), (1, 2), (1, 3), (1, 4), (2, 5), (4, 5)]),
    totals: [3, 15, 9, 5, 13, 11],
    start: 1,
    finish: 1,
  }
}

pub const bow_tie_tolls: List<Int> = [1, 2, 4, 3, 7, 5, 6]

// The walk is 6 7 4 5 8 7 3 0 4 1 2 5 1 0. The ledgers of 0, 2, 6 and 7 are smudged.
//
//     (0)-13-(1)-10-(2)
//      7   8  9  12  11
//     (3)    (4)-3--(5)
//          6  2      4
//     (6)-1--(7)-5--(8)
pub fn wearymouth() -> Town {
  Town {
    columns: 3,
    bridges: bridges([
      (0, 1), (0, 3), (0, 4), (1, 2), (1, 4), (1, 5), (2, 5), (3, 7), (4, 5), (4, 7), (5, 8),
      (6, 7), (7, 8),
    ]),
    totals: [none, 44, none, 13, 22, 30, none, none, 9],
    start: 6,
    finish: 0,
  }
}

pub const wearymouth_tolls: List<Int> = [13, 7, 8, 10, 9, 12, 11, 6, 3, 2, 4, 1, 5]

pub fn bridges(ends: [(Int, Int)]) -> List<Bridge> { ends.map(((a, b)) => Bridge { a, b }) }

// A zero leaves its bridge blank.
pub fn sheet_of(tolls: [Int]) -> Sheet {
  var sheet = Sheet(tolls.size)
  for bridge, toll in tolls {
    if toll > 0 { sheet.write(bridge, toll) }
  }

  sheet
}
