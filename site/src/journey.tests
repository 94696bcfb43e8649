import ./samples { ladder, ladder_tolls, sheet_of, wearymouth, wearymouth_tolls }

expect [0.0, 0.49, 0.5, 6.4, 7.0].map(walked => tolls_paid(ladder(), walked)) == [0, 0, 1, 6, 7]
expect sheet_so_far(sheet_of(ladder_tolls), 3) == sheet_of([0, 3, 0, 1, 0, 2, 0])

test "he only ever gets more miserable, and is ruined just at the end" {
  last = each(7, 13, 20, 28, 30)
  expect plight(0, last) == :jaunty and plight(last, last) == :ruined
  for paid in 0..last {
    expect plight(paid + 1, last).has_reached(plight(paid, last)) and plight(paid, last) != :ruined
  }
}

test "he faces the way that he walks" {
  stops = [1, 4, 3, 0, 1, 2, 5, 4]
  expect stance(ladder(), stops, 1.5)
    == Stance { position: Point { x: 172.0, y: 260.0 }, faces_left: true }
  expect stance(ladder(), stops, 4.25)
    == Stance { position: Point { x: 304.0, y: 84.0 }, faces_left: false }
}

test "a smudged total is inked in by the last of its island's tolls" {
  paid = each(0..=13)
  totals = town_so_far(wearymouth(), sheet_of(wearymouth_tolls), paid).totals
  for (island, last_toll, total) in [(6, 1, 1), (7, 6, 14), (2, 11, 21), (0, 13, 28)] {
    expect totals[island] == (if paid >= last_toll { some(total) } else { none })
  }
}
