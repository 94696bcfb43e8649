import random
import ./atlas { Place, all_places }
import ./journey { sheet_so_far }
import ./samples { ladder, sheet_of, wearymouth }

fn follow_hints(puzzle: Puzzle, take sheet: Sheet) -> Sheet {
  town = puzzle.town
  while hint_for(puzzle, sheet) is some(hint) {
    words = hint.explanation(town, sheet).join(" ")
    for end in [town.start, town.finish] {
      if words.contains("passed through {island_name(end)}") {
        panic("an end was paired up: {words}")
      }
    }

    match hint {
      :mistake(bridge, _) => sheet.erase(bridge)
      :step(step) => sheet.write(step.bridge, step.toll)
    }
  }

  sheet
}

test "hints finish every town, from a blank sheet or from a mix of right and wrong tolls" {
  set_time_limit(120s)
  var rng = random.new(1)
  for place in all_places() {
    puzzle = place.puzzle()
    count = puzzle.town.last_toll()
    var sheet = Sheet(count)
    expect follow_hints(puzzle, sheet) == puzzle.answer

    for bridge, right in puzzle.answer.tolls {
      if rng.chance(0.3) and right is some(toll) { sheet.write(bridge, toll) }
      if rng.chance(0.2) { sheet.write(bridge, 1 + rng.below(count)) }
    }

    expect follow_hints(puzzle, sheet) == puzzle.answer
  }
}

test "a hint at the start sets toll 1 aside" {
  hint = Hint.step(Step { bridge: 0, toll: 4, reason: :only_match })
  expect hint.explanation(ladder(), Sheet(7)) == [
    "He only passed through Alder, so its tolls pair up. Its 7 can only be (3+4).",
    "Brine is the start, so toll 1 stands alone there, and only the rest pair up. Its 10 can only be 1 + (4+5).",
    "The only unplaced toll that suits both is 4, so it goes on Alder–Brine.",
  ]
}

test "a hint at the finish sets the last toll aside" {
  hint = Hint.step(Step { bridge: 6, toll: 7, reason: :only_bridge(4) })
  expect hint.explanation(ladder(), Sheet(7)) == [
    "Eel is the finish, so toll 7 stands alone there, and only the rest pair up. Its 10 can only be (1+2) + 7.",
    "It can’t do without 7. Across its blank bridges, only Fen can use that toll, so it goes on Eel–Fen.",
  ]
}

test "a subtraction lists the tolls that are placed" {
  hint = Hint.step(Step { bridge: 2, toll: 5, reason: :last_bridge(1) })
  expect hint.explanation(ladder(), sheet_of([4, 3, 0, 1, 0, 0, 0]))
    == ["Brine took 10, and you’ve placed 1 + 4 there. That leaves 5 for Brine–Coot."]
}

test "a few ways to make a total are listed, and many are summed up" {
  puzzle = Place { rank: :village, number: 1 }.puzzle()
  expect account(puzzle.town, Sheet(13), 4)
    .ends_with("Its 24 can be made in 4 ways, whose unplaced tolls are 1–5, 7–11.")
  expect account(puzzle.town, sheet_so_far(puzzle.answer, 2), 4)
    .ends_with("Its 24 can be (3+4) + (8+9), or (4+5) + (7+8).")
}

test "a start with one bridge has only toll 1" {
  hint = hint_for(Place {}.puzzle(), Sheet(7)) else panic("there's always a hint")
  expect hint.explanation(Place {}.puzzle().town, Sheet(7))
    == ["Dock is the start, so toll 1 stands alone there. It goes on the only bridge, Dock–Eel."]
}

test "each hint names the islands that its reason is about, and ends with its own bridge" {
  set_time_limit(120s)
  for place in all_places() {
    puzzle = place.puzzle()
    town = puzzle.town
    var sheet = Sheet(town.last_toll())
    while hint_for(puzzle, sheet) is some(hint) and hint is :step(step) {
      ends = town.bridges[step.bridge]
      (a, b) = (island_name(ends.a), island_name(ends.b))
      (nudge, lines) = (hint.nudge(town), hint.explanation(town, sheet))
      match step.reason {
        :last_bridge(island) if town.is_smudged(island) => {
          expect nudge == "Look at {island_name(island)}. It has only one blank bridge."
          expect lines == [
            account(town, sheet, island),
            "So {step.toll} goes on its only blank bridge, {a}–{b}.",
          ]
        }
        :last_bridge(island) => {
          expect nudge == "Look at {island_name(island)}. It has only one blank bridge."
          expect lines.size == 1 and lines[0].starts_with(island_name(island))
          expect lines[0].ends_with("leaves {step.toll} for {a}–{b}.")
            or lines[0].ends_with(
              "toll {step.toll} stands alone there. It goes on the only bridge, {a}–{b}."
            )
        }
        :only_bridge(island) => {
          (here, across) = if island == ends.a { (a, b) } else { (b, a) }
          expect nudge == "Look at {here}. It needs a toll that only one of its neighbors can take."
          var accounts: List<Text> = [account(town, sheet, island)]
          for bridge, span in town.bridges {
            other = span.across_from(island)
            if span.touches(island) and sheet.tolls[bridge] is none and town.is_smudged(other) {
              accounts.push(account(town, sheet, other))
            }
          }

          (last, subject) = (accounts.size, if accounts.size == 1 { "It" } else { here })
          expect lines.size == last + 1 and lines[..last] == accounts
          expect lines[last].starts_with("{subject} can’t do without {step.toll}.")
          expect lines[last].ends_with("only {across} can use that toll, so it goes on {a}–{b}.")
        }
        :only_match => {
          expect nudge == "Look at {a} and {b}. Which toll could be in both of their ledgers?"
          expect lines[..2] == [account(town, sheet, ends.a), account(town, sheet, ends.b)]
          expect lines[2].ends_with("is {step.toll}, so it goes on {a}–{b}.")
        }
      }

      for island in 0..town.island_count() {
        expect account(town, sheet, island).contains("smudged") == town.is_smudged(island)
      }

      sheet.write(step.bridge, step.toll)
    }
  }
}

test "a mistake's bridge is named only in the explanation" {
  expect Hint.mistake(3, 2).nudge(ladder())
    == "At least one of your tolls is wrong. I’d go back over them, if I were you."
  expect Hint.mistake(3, 2).explanation(ladder(), sheet_of([0, 0, 0, 2, 0, 0, 0]))
    == ["That isn’t what he paid on Brine–Eel. I was under it at the time."]
}

test "a smudged island's last blank bridge is argued from its only way" {
  hint = Hint.step(Step { bridge: 6, toll: 11, reason: :last_bridge(2) })
  expect hint.explanation(wearymouth(), sheet_of([0, 0, 0, 10, 9, 0, 0, 0, 0, 0, 0, 0, 0])) == [
    "He only passed through Coot, so its tolls pair up. Its ledger is smudged, but the only way that fits the map is (10+11).",
    "So 11 goes on its only blank bridge, Coot–Fen.",
  ]
}

test "a smudged island's few ways are listed, and many are summed up by what they share" {
  expect account(wearymouth(), sheet_of([0, 0, 0, 10, 0, 0, 0, 0, 0, 0, 0, 0, 0]), 2)
    .ends_with("Its ledger is smudged, but to fit the map it must be (9+10), or (10+11).")
  expect account(wearymouth(), Sheet(13), 2)
    .ends_with("Its ledger is smudged, but 12 ways fit the map. Their unplaced tolls are 1–13.")
  expect account(wearymouth(), sheet_of([0, 0, 0, 0, 9, 0, 0, 0, 0, 0, 0, 1, 0]), 0)
    == "Alder is the finish, so toll 13 stands alone there, and only the rest pair up. Its ledger is smudged, but 8 ways fit the map, each with 13. Their unplaced tolls are 2–8, 10–13."
}

// Heron's bridge to Dock is blank, and only its ways show that it can't take 7.
test "a hint that rules out a smudged neighbor gives that neighbor's ways" {
  sheet = sheet_of([0, 0, 0, 0, 0, 0, 0, 0, 0, 2, 4, 1, 5])
  step = Step { bridge: 1, toll: 7, reason: :only_bridge(3) }
  expect steps_that_hold(wearymouth(), sheet, [step]) == [step]
  expect Hint.step(step).explanation(wearymouth(), sheet) == [
    "He only passed through Dock, so its tolls pair up. Its 13 can only be (6+7).",
    "Alder is the finish, so toll 13 stands alone there, and only the rest pair up. Its ledger is smudged, but 6 ways fit the map, each with 13. Their unplaced tolls are 6–13.",
    "He only passed through Heron, so its tolls pair up. Its ledger is smudged, but the only way that fits the map is (1+2) + (5+6).",
    "Dock can’t do without 7. Across its blank bridges, only Alder can use that toll, so it goes on Alder–Dock.",
  ]
}

// Nothing is red here, so a hint that was bought earlier can still show.
test "a kept hint says so if wrong tolls have left a smudged neighbor with no way" {
  sheet = sheet_of([0, 0, 0, 0, 0, 0, 0, 0, 0, 3, 0, 1, 5])
  hint = Hint.step(Step { bridge: 1, toll: 7, reason: :only_bridge(3) })
  expect last_to_apply(Place { rank: :wet_village }.puzzle(), sheet, [hint]) == 0
  expect hint.explanation(wearymouth(), sheet)[2]
    .ends_with("Its ledger is smudged, but no way fits the map.")
}
