test "a fifth note pushes out the oldest" {
  var work = Work(7)
  for toll in [5, 1, 2, 3, 4] { work.pencil(0, toll) }
  expect work.notes[0] == [1, 2, 3, 4]
}

test "penciling over a toll turns it into a note" {
  var work = Work(7)
  work.write(0, 3)
  work.pencil(0, 4)
  expect work.notes[0] == [3, 4] and work.sheet.tolls[0] is none
}

type Slot = Int where 0 <= it < 7
type Gate = Int where 0 <= it < 2  // With so few, a bridge often gets a fifth note.
type Move = write(Gate, Slot) | pencil(Gate, Slot) | erase(Gate)

test "a bridge has a toll or up to four different notes, and a move spares the others" (
  moves: List<Move>,
) {
  var work = Work(7)
  for move in moves {
    before = copy work
    match move {
      :write(bridge, slot) => {
        work.write(bridge, slot + 1)
        expect work.notes[1 - bridge] == before.notes[1 - bridge].filter(toll => toll != slot + 1)
      }
      :pencil(bridge, slot) => {
        work.pencil(bridge, slot + 1)
        expect work.notes[bridge].has(slot + 1) != before.notes[bridge].has(slot + 1)
        expect contents(work, 1 - bridge) == contents(before, 1 - bridge)
      }
      :erase(bridge) => {
        work.erase(bridge)
        expect contents(work, bridge) == contents(Work(7), bridge)
        expect contents(work, 1 - bridge) == contents(before, 1 - bridge)
      }
    }

    for bridge, noted in work.notes {
      expect Set.of(noted).size == noted.size and noted.size <= 4
      expect noted.is_empty() or work.sheet.tolls[bridge] is none
    }
  }
}

fn contents(work: Work, bridge: Int) -> (Int?, List<Int>) {
  (work.sheet.tolls[bridge], work.notes[bridge])
}
