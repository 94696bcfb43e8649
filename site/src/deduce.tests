import ./samples {
  bow_tie, bow_tie_tolls, ladder, ladder_tolls, sheet_of, wearymouth, wearymouth_tolls,
}

expect work_out(ladder()) == sheet_of(ladder_tolls)
expect work_out(bow_tie()) == sheet_of(bow_tie_tolls)
expect work_out(wearymouth()) == sheet_of(wearymouth_tolls)
expect next_step(ladder(), sheet_of(ladder_tolls)) is none

test "two islands with one toll in common share it" {
  expect next_step(ladder(), Sheet(7)) == Step { bridge: 0, toll: 4, reason: :only_match }
}

test "a subtraction comes before anything harder" {
  step = next_step(ladder(), sheet_of([0, 0, 0, 0, 0, 0, 7]))
  expect step == Step { bridge: 4, toll: 6, reason: :last_bridge(5) }
}

test "toll 1 leaves the start toward the only neighbor that can take it" {
  ways = ways_by_island(ladder(), Sheet(7))
  expect only_bridge(ladder(), Sheet(7), ways, 1, 1) == 3
  expect only_bridge(ladder(), Sheet(7), ways, 1, 2) is none
}

test "a smudged island's last blank bridge is settled only once the island has one way" {
  step = Step { bridge: 6, toll: 11, reason: :last_bridge(2) }
  two_ways = sheet_of([0, 0, 0, 10, 0, 0, 0, 0, 0, 0, 0, 0, 0])
  one_way = sheet_of([0, 0, 0, 10, 9, 0, 0, 0, 0, 0, 0, 0, 0])
  expect steps_that_hold(wearymouth(), two_ways, [step]) == []
  expect steps_that_hold(wearymouth(), one_way, [step]) == [step]
  expect next_step(wearymouth(), one_way) == step
}

// That is, two neighbors with one way each.
const effort_of_a_glance = 2

// How much thought a town takes, beyond the steps that can be seen at a glance. atlas.tests
// ranks the dry towns by it, and the page has no use for it.
pub fn difficulty(town: Town) -> Int {
  var sheet = Sheet(town.bridges.size), total = 0
  while next_step(town, sheet) is some(step) {
    total += max(0, effort(town, ways_by_island(town, sheet), step) - effort_of_a_glance)
    sheet.write(step.bridge, step.toll)
  }

  total
}
