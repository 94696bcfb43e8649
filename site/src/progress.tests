import ./reasons { Step }

type Slot = Int where 0 <= it < 7
type Move = write(Slot, Slot) | pencil(Slot, Slot) | erase(Slot)

test "any work comes back from its record" (moves: List<Move>) {
  var work = Work(7)
  for move in moves {
    match move {
      :write(bridge, slot) => work.write(bridge, slot + 1)
      :pencil(bridge, slot) => work.pencil(bridge, slot + 1)
      :erase(bridge) => work.erase(bridge)
    }
  }

  expect Record { tolls: work.sheet.tolls, notes: work.notes }.work(7) == work
}

test "any record gives work that fits the town" (record: Record) {
  work = record.work(7)
  expect work.sheet.tolls.size == 7 and work.notes.flatten().all(toll => 1 <= toll <= 7)
}

expect Record { tolls: [none, none], notes: [[], []] }.standing() == :untouched
expect Record { tolls: [none, none], notes: [[], [2]] }.standing() == :begun

test "the next town skips those that are solved, and goes round from the last" {
  var progress = Progress {}
  last = Place { rank: :wet_borough, number: 12 }
  progress.towns["Pennyford"] = Record { was_solved: true }
  expect progress.next_after(last) == Place { rank: :hamlet, number: 2 }
  for place in all_places() { progress.towns[place.name()] = Record { was_solved: true } }
  expect progress.next_after(last) == Place { rank: :hamlet, number: 1 }
}

test "any record's hints are safe to look through, whatever was typed into it" (record: Record) {
  puzzle = Place {}.puzzle()
  (upgraded, sheet) = (record.upgraded(puzzle), record.work(7).sheet)
  if upgraded.hint_on_show(puzzle, sheet) is some(shown) {
    expect not upgraded.hints[shown].hint.explanation(puzzle.town, sheet).is_empty()
  }
}

// This is spelled out, so that no change to a name in the code can change what's saved.
test "each kind of hint is read and written as earlier releases had it" {
  saved = `{"towns":{"Pennyford":{"tolls":[2,null],"notes":[[],[4]],"hints_bought":4,"hints":[`
    + `{"hint":{"mistake":[0,2]},"is_explained":true},`
    + `{"hint":{"step":{"bridge":5,"toll":1,"reason":{"last_bridge":3}}},"is_explained":false},`
    + `{"hint":{"step":{"bridge":2,"toll":7,"reason":{"only_way":1}}},"is_explained":false},`
    + `{"hint":{"step":{"bridge":0,"toll":3,"reason":"only_match"}},"is_explained":false}],`
    + `"was_solved":false,"has_star":false}},"last_town":"Pennyford"}`
  progress = read_progress(saved) else panic("the save can't be read")
  expect progress.record_of(Place {}).hints.map(paid => paid.hint) == [
    :mistake(0, 2),
    :step(Step { bridge: 5, toll: 1, reason: :last_bridge(3) }),
    :step(Step { bridge: 2, toll: 7, reason: :only_bridge(1) }),
    :step(Step { bridge: 0, toll: 3, reason: :only_match }),
  ]

  expect json.encode(progress) == saved
}

test "any save that's whole is read just as it was written" (
  towns: Map<Text, Record>,
  last_town: Text,
) {
  progress = Progress { towns, last_town }
  expect read_progress(json.encode(progress)) == progress
}
