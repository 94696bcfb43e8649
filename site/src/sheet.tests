import ./samples { sheet_of }

test "a toll that's written again moves, and replaces what was there" {
  var sheet = sheet_of([1, 2, 3])
  sheet.write(2, 1)
  expect sheet == sheet_of([0, 2, 1])
  expect sheet.written_count() == 2 and not sheet.has(3) and sheet.bridge_with(1) == 2
  sheet.erase(1)
  expect sheet.tolls == [none, none, some(1)]
}
