import ./samples { bow_tie, ladder, sheet_of, wearymouth }

test "an island on the way has only pairs" {
  expect possible_ways(ladder(), Sheet(7), 2) == [[5, 6]]
}

test "toll 1 stands alone at the start, and the last toll at the finish" {
  expect possible_ways(ladder(), Sheet(7), 1) == [[1, 4, 5]]
  expect possible_ways(ladder(), Sheet(7), 4) == [[1, 2, 7]]
}

test "on a round trip both stand alone, though the island has an even number of bridges" {
  expect possible_ways(bow_tie(), Sheet(7), 1) == [[1, 3, 4, 7]]
}

test "pairs never share a toll" {
  expect pairings(4, 20, 1, 9) == [[1, 2, 8, 9], [2, 3, 7, 8], [3, 4, 6, 7]]
  expect pairings(4, 20, 2, 7) == [[3, 4, 6, 7]]
  expect pairings(4, 21, 1, 9) == []
}

test "a way goes if its toll is written elsewhere, or another toll is written here" {
  expect possible_ways(ladder(), sheet_of([0, 0, 5, 0, 0, 0, 0]), 2) == [[5, 6]]
  expect possible_ways(ladder(), sheet_of([5, 0, 0, 0, 0, 0, 0]), 2) == []
  expect possible_ways(ladder(), sheet_of([0, 0, 4, 0, 0, 0, 0]), 2) == []
}

test "a smudged island's ways add up to anything, and its lone tolls still stand alone" {
  expect possible_ways(wearymouth(), Sheet(13), 2) == List.filled_by(12, n => [n + 1, n + 2].list())
  expect possible_ways(wearymouth(), Sheet(13), 0)
    == List.filled_by(11, n => [n + 1, n + 2, 13].list())
  expect possible_ways(wearymouth(), Sheet(13), 6) == [[1]]
  expect possible_ways(Town { ..bow_tie(), totals: [3, none, 9, 5, 13, 11] }, Sheet(7), 1)
    == [[1, 2, 3, 7], [1, 3, 4, 7], [1, 4, 5, 7], [1, 5, 6, 7]]
}
