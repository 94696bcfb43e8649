// Why a hint's subtraction comes out right.
part of hints

proof fn last_blank_takes_the_rest(puzzle: Puzzle, sheet: Sheet, island: Int, bridge: Int) {
  require agrees(sheet, puzzle.answer), is_last_blank(puzzle.town, sheet, island, bridge)

  town = puzzle.town
  claim (puzzle.answer.tolls[bridge] else 0)
    == town.totals[island] - written_at(town, sheet, island)

  touching = range_list(0, town.bridges.size).filter(index => town.bridges[index].touches(island))
  prove range_list(0, town.bridges.size)[bridge] == bridge and town.bridges[bridge].touches(island)
  prove touching.has(bridge) and touching.all_distinct(index => index)
  if touching.find(bridge) is some(at) {
    sum_differs_at(
      touching,
      at,
      index => sheet.tolls[index] else 0,
      index => puzzle.answer.tolls[index] else 0,
    )
  }
}
