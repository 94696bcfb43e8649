// Chooses a hint, says when it applies, and puts it into words.
import json { Json }
import ./audit
import ./deduce { next_step, open_tolls, steps_that_hold }
import ./faults { Fault, has_fault, right_tolls_have_no_fault }
import ./puzzle { Puzzle }
import ./reasons { Step, gives_its_toll, is_justified, is_last_blank, is_left_over, is_only_bridge }
import ./rules { agrees, blank_bridges, written_at }
import ./sheet { Sheet }
import ./town { Town, island_name }
import ./ways { Way, possible_ways }
import ./wording { numbers_text, pairing_rule, runs_text, shared_terms, way_text }

part lemmas/hints

pub type Hint = mistake(bridge: Int, toll: Int) | step(Step)
pub Hint is Json

// When a hint that's been paid for should show.
pub spec fn applies(puzzle: Puzzle, sheet: Sheet, hint: Hint) -> Bool {
  require sheet.tolls.size == puzzle.town.bridges.size

  is_due(puzzle, sheet, hint)
    and if hint is :step(step) {
      gives_its_toll(puzzle.town, sheet, step)
        and every fault: Fault { not has_fault(puzzle.town, sheet, fault) }
    } else {
      true
    }
}

// Whether acting on a hint would put a bridge right. A saved one may have been edited by hand.
fn is_due(puzzle: Puzzle, sheet: Sheet, hint: Hint) -> Bool {
  require sheet.tolls.size == puzzle.town.bridges.size

  0 <= hint.bridge() < sheet.tolls.size and match hint {
    :mistake(bridge, toll) => sheet.tolls[bridge] == toll and puzzle.answer.tolls[bridge] != toll
    :step(step) =>
      sheet.tolls[step.bridge] is none and puzzle.answer.tolls[step.bridge] == step.toll
  }
}

// The position of the last of these hints that applies.
pub fn last_to_apply(puzzle: Puzzle, sheet: Sheet, hints: [Hint]) -> Int? {
  require sheet.tolls.size == puzzle.town.bridges.size
  claim if result is some(last) {
    0 <= last < hints.size and applies(puzzle, sheet, hints[last])
  }

  claim every index, hint in hints {
    if applies(puzzle, sheet, hint) { result is some(last) and index <= last }
  }

  // Whatever was saved, it never gives a wrong toll, and never calls a right one wrong.
  claim if result is some(last) {
    match hints[last] {
      :mistake(bridge, toll) => sheet.tolls[bridge] == toll and puzzle.answer.tolls[bridge] != toll
      :step(step) =>
        sheet.tolls[step.bridge] is none and puzzle.answer.tolls[step.bridge] == step.toll
    }
  }

  steps = hints.filter_map(hint => {
    if hint is :step(step) and is_due(puzzle, sheet, hint) { step } else { none }
  })

  holding = steps_that_hold(puzzle.town, sheet, steps)
  is_unmarked = has_no_fault(puzzle, sheet)
  hints.find_last_where(hint => {
    is_due(puzzle, sheet, hint) and match hint {
      :mistake(_, _) => true
      :step(step) => is_unmarked and holding.has(step)
    }
  })
}

fn has_no_fault(puzzle: Puzzle, sheet: Sheet) -> Bool {
  require sheet.tolls.size == puzzle.town.bridges.size
  claim result == every fault: Fault { not has_fault(puzzle.town, sheet, fault) }

  audit.faults(puzzle.town, sheet).is_empty()
}

// A wrong toll comes first, since nothing that's deduced from one can be trusted.
pub fn hint_for(puzzle: Puzzle, sheet: Sheet) -> Hint? {
  require sheet.tolls.size == puzzle.town.bridges.size

  // A hint never gives a wrong toll, and never calls a right one wrong.
  claim if result is some(:step(step)) {
    sheet.tolls[step.bridge] is none and puzzle.answer.tolls[step.bridge] == step.toll
  }

  claim if result is some(:mistake(bridge, toll)) {
    sheet.tolls[bridge] == toll and puzzle.answer.tolls[bridge] != toll
  }

  // There's a hint until the town is solved, and it's about a mistake whenever there is one.
  claim (result is none) == (sheet == puzzle.answer)
  claim (result is some(:mistake(_, _))) == not agrees(sheet, puzzle.answer)

  // The reason that it gives is true, and a subtraction comes out right.
  claim if result is some(:step(step)) { is_justified(puzzle.town, sheet, step) }
  claim if result is some(:step(step)) and step.reason is :last_bridge(island) {
    is_left_over(puzzle.town, sheet, island, step.toll)
  } by {
    if result is some(:step(step)) and step.reason is :last_bridge(island) {
      last_blank_takes_the_rest(puzzle, sheet, island, step.bridge)
    }
  }

  // It applies as soon as it's bought.
  claim if result is some(hint) { applies(puzzle, sheet, hint) } by {
    if result is some(:step(_)) { right_tolls_are_faultless(puzzle, sheet) }
  }

  for bridge, written in sheet.tolls {
    if written is some(toll) and puzzle.answer.tolls[bridge] != toll {
      return :mistake(bridge, toll)
    }
  }

  :step(try next_step(puzzle.town, sheet))
}

pub fn Hint.bridge(self) -> Int {
  match self {
    :mistake(bridge, _) => bridge
    :step(step) => step.bridge
  }
}

// The islands whose ledgers the hint reasons from.
pub fn Hint.islands(self, town: Town) -> List<Int> {
  // They're the ones that its words are true of. A mistake's place isn't given away.
  claim if self is :mistake(_, _) { result.is_empty() }
  claim every sheet: Sheet {
    if self is :step(step)
        and (is_justified(town, sheet, step) or gives_its_toll(town, sheet, step)) {
      ends = town.bridges[step.bridge]
      match step.reason {
        :last_bridge(_) => result.size == 1 and is_last_blank(town, sheet, result[0], step.bridge)
        :only_bridge(_) =>
          result.size == 1 and is_only_bridge(town, sheet, result[0], step.bridge, step.toll)
        :only_match => result == [ends.a, ends.b]
      }
    }
  }

  :step(step) = self else return []
  match step.reason {
    :last_bridge(island) | :only_bridge(island) => [island]
    :only_match => [town.bridges[step.bridge].a, town.bridges[step.bridge].b]
  }
}

// Says where to look, and leaves the rest to the player.
pub fn Hint.nudge(self, town: Town) -> Text {
  :step(step) =
    self else return "At least one of your tolls is wrong. I’d go back over them, if I were you."
  names = @islands(town).map(island_name).join(" and ")
  match step.reason {
    :last_bridge(_) => "Look at {names}. It has only one blank bridge."
    :only_match => "Look at {names}. Which toll could be in both of their ledgers?"
    :only_bridge(_) => "Look at {names}. It needs a toll that only one of its neighbors can take."
  }
}

pub fn Hint.explanation(self, town: Town, sheet: Sheet) -> List<Text> {
  bridge = town.bridges[@bridge()]
  :step(step) =
    self else return ["That isn’t what he paid on {bridge.name()}. I was under it at the time."]
  match step.reason {
    :last_bridge(island) => if town.totals[island] is some(total) {
      [subtraction(town, sheet, island, total, step)]
    } else {
      [
        account(town, sheet, island),
        "So {step.toll} goes on its only blank bridge, {bridge.name()}.",
      ]
    }
    :only_match => [
      account(town, sheet, bridge.a),
      account(town, sheet, bridge.b),
      "The only unplaced toll that suits both is {step.toll}, so it goes on {bridge.name()}.",
    ]
    :only_bridge(island) => {
      // The map has no total to show what a smudged neighbor can take, so he spells it out.
      smudged = blank_bridges(town, sheet, island)
        .map(blank => town.bridges[blank].across_from(island))
        .filter(neighbor => town.is_smudged(neighbor))
      subject = if smudged.is_empty() { "It" } else { island_name(island) }
      ([island] + smudged).map(cited => account(town, sheet, cited)) + [
        "{subject} can’t do without {step.toll}. Across its blank bridges, only {island_name(bridge.across_from(island))} can use that toll, so it goes on {bridge.name()}.",
      ]
    }
  }
}

fn subtraction(town: Town, sheet: Sheet, island: Int, total: Int, step: Step) -> Text {
  took = "{island_name(island)} took {total}"
  bridge = town.bridges[step.bridge].name()
  others = town.bridges_at(island).filter_map(other => sheet.tolls[other]).sorted()
  if others.is_empty() {
    return "{pairing_rule(town, island)} It goes on the only bridge, {bridge}."
  }

  "{took}, and you’ve placed {numbers_text(others, " + ")} there. That leaves {step.toll} for {bridge}."
}

// Says how an island's tolls pair up, and what that leaves possible.
fn account(town: Town, sheet: Sheet, island: Int) -> Text {
  ways = possible_ways(town, sheet, island)
  total = town.totals[island] else return smudged_account(town, sheet, island, ways)
  options = match ways.size {
    1 => "can only be {ways_text(town, island, ways)}"
    2 | 3 => "can be {ways_text(town, island, ways)}"
    else => "can be made in {ways.size} ways, whose unplaced tolls are {runs_text(open_tolls(sheet, ways))}"
  }

  "{pairing_rule(town, island)} Its {total} {options}."
}

fn smudged_account(town: Town, sheet: Sheet, island: Int, ways: [Way]) -> Text {
  options = match ways.size {
    0 => "no way fits the map"
    1 => "the only way that fits the map is {ways_text(town, island, ways)}"
    2 | 3 => "to fit the map it must be {ways_text(town, island, ways)}"
    else => {
      shared = shared_terms(town, island, ways)
      core = if shared.is_empty() { "" } else { ", each with {shared.join(" and ")}" }
      "{ways.size} ways fit the map{core}. Their unplaced tolls are {runs_text(open_tolls(sheet, ways))}"
    }
  }

  "{pairing_rule(town, island)} Its ledger is smudged, but {options}."
}

fn ways_text(town: Town, island: Int, ways: [Way]) -> Text {
  ways.map(way => way_text(town, island, way)).join(", or ")
}
