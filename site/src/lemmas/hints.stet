// Why a new hint applies: its subtraction comes out right, and nothing is marked red.
part of hints

proof fn last_blank_takes_the_rest(puzzle: Puzzle, sheet: Sheet, island: Int, bridge: Int) {
  require agrees(sheet, puzzle.answer), is_last_blank(puzzle.town, sheet, island, bridge)

  town = puzzle.town
  claim if town.totals[island] is some(total) {
    (puzzle.answer.tolls[bridge] else 0) == total - written_at(town, sheet, island)
  }

  touching = range_list(0, town.bridges.size).filter(index => town.bridges[index].touches(island))
  prove range_list(0, town.bridges.size)[bridge] == bridge and town.bridges[bridge].touches(island)
  prove touching.has(bridge) and touching.all_distinct(index => index)
  if touching.find(bridge) is some(at) {
    sum_differs_at(
      touching,
      at,
      index => sheet.tolls[index] else 0,
      index => puzzle.answer.tolls[index] else 0,
    )
  }
}

proof fn right_tolls_are_faultless(puzzle: Puzzle, sheet: Sheet) {
  require agrees(sheet, puzzle.answer)
  claim every fault: Fault { not has_fault(puzzle.town, sheet, fault) } by {
    right_tolls_have_no_fault(puzzle.town, sheet, puzzle.answer, puzzle.stops, fault)
  }
}
