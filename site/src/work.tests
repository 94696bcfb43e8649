test "a fifth note pushes out the oldest" {
  var work = Work(7)
  for toll in [5, 1, 2, 3, 4] { work.pencil(0, toll) }
  expect work.notes[0] == [1, 2, 3, 4]
}

test "penciling over a toll turns it into a note" {
  var work = Work(7)
  work.write(0, 3)
  work.pencil(0, 4)
  expect work.notes[0] == [3, 4] and work.sheet.tolls[0] is none
}
