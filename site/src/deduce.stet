// Works a town out as a person would, one certain bridge at a time. It never sees the answer.
import ./reasons {
  Reason, Step, could_take, follows, gives_its_toll, is_stuck, is_justified, is_last_blank,
  is_left_over, is_only_bridge, is_only_match, needs, suits,
}
import ./rules { agrees, blank_bridges, is_answer, takings }
import ./sheet { Sheet }
import ./town { Town }
import ./ways { Way, fits_sheet, is_way, lists_ways, possible_ways, real_tolls_are_a_way }

part lemmas/deduce

// Whether each answer that agrees with the sheet has this toll on this bridge.
spec fn is_forced(town: Town, sheet: Sheet, bridge: Int, toll: Int) -> Bool {
  0 <= bridge < sheet.tolls.size and sheet.tolls[bridge] is none and every answer: Sheet {
    every stops: List<Int> {
      if is_answer(town, answer, stops) and agrees(sheet, answer) { answer.tolls[bridge] == toll }
    }
  }
}

// Whether each island's real tolls are among the ways that are listed for it.
spec fn covers_answer(town: Town, sheet: Sheet, ways: [List<Way>]) -> Bool {
  sheet.tolls.size == town.bridges.size
    and ways.size == town.totals.size
    and every island, listed in ways {
      every answer: Sheet {
        every stops: List<Int> {
          if is_answer(town, answer, stops) and agrees(sheet, answer) {
            any way in listed { fits_sheet(town, answer, island, way) }
          }
        }
      }
    }
}

spec fn lists_all_ways(town: Town, sheet: Sheet, ways: [List<Way>]) -> Bool {
  sheet.tolls.size == town.bridges.size
    and ways.size == town.totals.size
    and every island, listed in ways { lists_ways(town, sheet, island, listed) }
}

spec fn is_sound(town: Town, sheet: Sheet, step: Step) -> Bool {
  is_forced(town, sheet, step.bridge, step.toll)
    and is_justified(town, sheet, step)
    and follows(town, sheet, step.bridge, step.toll)
}

spec fn has_no_match(town: Town, sheet: Sheet) -> Bool {
  every bridge in 0..town.bridges.size {
    every toll in 1..=town.bridges.size { not is_only_match(town, sheet, bridge, toll) }
  }
}

spec fn has_no_only_bridge(town: Town, sheet: Sheet, island: Int) -> Bool {
  every bridge in 0..town.bridges.size {
    every toll in 1..=town.bridges.size { not is_only_bridge(town, sheet, island, bridge, toll) }
  }
}

// The easiest step that follows from what's written, if there is one.
pub fn next_step(town: Town, sheet: Sheet) -> Step? {
  require sheet.tolls.size == town.bridges.size
  claim if result is some(step) { is_forced(town, sheet, step.bridge, step.toll) }
  claim if result is some(step) { is_justified(town, sheet, step) }
  claim if result is some(step) {
    follows(town, sheet, step.bridge, step.toll)
  } else {
    is_stuck(town, sheet)
  }

  ways = ways_by_island(town, sheet)
  var steps = steps_by_matching(town, sheet, ways)
  for island in 0..town.island_count() {
    invariant every step in steps { is_sound(town, sheet, step) }
    invariant if steps.is_empty() {
      has_no_match(town, sheet)
        and every earlier in 0..island { has_no_only_bridge(town, sheet, earlier) }
    }

    steps.append(steps_from_island(town, sheet, ways, island))
  }

  steps.min_by(step => effort(town, ways, step))
}

// Those of some earlier steps whose reasons still give their tolls.
pub fn steps_that_hold(town: Town, sheet: Sheet, steps: [Step]) -> List<Step> {
  require sheet.tolls.size == town.bridges.size
  require steps.all(step => 0 <= step.bridge < town.bridges.size)
  require steps.all(step => 1 <= step.toll <= town.bridges.size)
  claim every step: Step {
    result.has(step) == (steps.has(step) and gives_its_toll(town, sheet, step))
  }

  // This is asked after every move, and listing the ways is slow.
  if steps.is_empty() { return [] }

  ways = ways_by_island(town, sheet)
  steps.filter(step => still_holds(town, sheet, ways, step))
}

fn still_holds(town: Town, sheet: Sheet, ways: [List<Way>], step: Step) -> Bool {
  proved require covers_answer(town, sheet, ways), lists_all_ways(town, sheet, ways)
  proved require 0 <= step.bridge < town.bridges.size, 1 <= step.toll <= town.bridges.size
  claim result == gives_its_toll(town, sheet, step)

  ends = town.bridges[step.bridge]
  match step.reason {
    :last_bridge(island) => ends.touches(island)
      and sheet.tolls[step.bridge] is none
      and blank_bridges(town, sheet, island).all(blank => blank == step.bridge)
      and leaves(town, sheet, ways, island, step.toll)
    :only_bridge(island) =>
      ends.touches(island) and only_bridge(town, sheet, ways, island, step.toll) == step.bridge
    :only_match => only_match(town, sheet, ways, step.bridge) == step.toll
  }
}

fn leaves(town: Town, sheet: Sheet, ways: [List<Way>], island: Int, toll: Int) -> Bool {
  proved require lists_all_ways(town, sheet, ways), 0 <= island < ways.size
  claim result == is_left_over(town, sheet, island, toll)

  if town.totals[island] is some(total) { return toll == total - takings(town, sheet, island) }

  proof list_shows_what_an_island_takes(town, sheet, island, ways[island], toll)
  not sheet.has(toll) and can_take(ways[island], toll) and must_take(ways[island], toll)
}

fn steps_by_matching(town: Town, sheet: Sheet, ways: [List<Way>]) -> List<Step> {
  proved require covers_answer(town, sheet, ways), lists_all_ways(town, sheet, ways)
  claim every step in result { is_sound(town, sheet, step) }
  claim if result.is_empty() { has_no_match(town, sheet) }

  var steps = List<Step>()
  for bridge in 0..town.bridges.size {
    invariant every step in steps { is_sound(town, sheet, step) }

    toll = only_match(town, sheet, ways, bridge) else continue
    steps.push(Step { bridge, toll, reason: plainest_reason(town, sheet, ways, bridge, toll) })
  }

  steps
}

fn steps_from_island(town: Town, sheet: Sheet, ways: [List<Way>], island: Int) -> List<Step> {
  proved require covers_answer(town, sheet, ways), lists_all_ways(town, sheet, ways)
  proved require 0 <= island < ways.size
  claim every step in result { is_sound(town, sheet, step) }
  claim if result.is_empty() { has_no_only_bridge(town, sheet, island) }

  var steps = List<Step>()
  for toll in 1..=town.last_toll() {
    invariant if steps.is_empty() {
      every bridge in 0..town.bridges.size {
        every earlier in 1..toll { not is_only_bridge(town, sheet, island, bridge, earlier) }
      }
    }

    bridge = only_bridge(town, sheet, ways, island, toll) else continue
    steps.push(Step { bridge, toll, reason: :only_bridge(island) })
  }

  steps
}

fn ways_by_island(town: Town, sheet: Sheet) -> List<List<Way>> {
  require sheet.tolls.size == town.bridges.size
  claim covers_answer(town, sheet, result) and lists_all_ways(town, sheet, result)

  List.filled_by(town.island_count(), island => possible_ways(town, sheet, island))
}

// The tolls that an island with these ways could still be given, in rising order.
pub fn open_tolls(sheet: Sheet, ways: [Way]) -> List<Int> {
  claim result == range_list(1, sheet.tolls.size + 1)
    .filter(toll => not sheet.has(toll) and ways.any(way => way.has(toll)))

  var open = List<Int>()
  for toll in 1..=sheet.tolls.size {
    if not sheet.has(toll) and can_take(ways, toll) { open.push(toll) }
  }

  open
}

fn can_take(ways: [Way], toll: Int) -> Bool { ways.any(way => way.has(toll)) }

fn must_take(ways: [Way], toll: Int) -> Bool { ways.all(way => way.has(toll)) }

fn can_go_on(town: Town, sheet: Sheet, ways: [List<Way>], bridge: Int, toll: Int) -> Bool {
  require 0 <= bridge < town.bridges.size == sheet.tolls.size, ways.size == town.totals.size

  ends = town.bridges[bridge]
  sheet.tolls[bridge] is none
    and not sheet.has(toll)
    and can_take(ways[ends.a], toll)
    and can_take(ways[ends.b], toll)
}

// The bridge's toll, if only one can go on it.
fn only_match(town: Town, sheet: Sheet, ways: [List<Way>], bridge: Int) -> Int? {
  proved require covers_answer(town, sheet, ways), 0 <= bridge < town.bridges.size
  proved require lists_all_ways(town, sheet, ways)
  claim if result is some(toll) { is_forced(town, sheet, bridge, toll) }
  claim every toll: Int { (result == toll) == is_only_match(town, sheet, bridge, toll) }

  proof lists_show_what_suits(town, sheet, ways)
  found = try only(1, town.last_toll() + 1, toll => can_go_on(town, sheet, ways, bridge, toll))
  proof only_match_is_forced(town, sheet, ways, bridge, found)
  found
}

// The toll's bridge, if the island needs that toll and it can go on only one of the bridges there.
fn only_bridge(town: Town, sheet: Sheet, ways: [List<Way>], island: Int, toll: Int) -> Int? {
  proved require covers_answer(town, sheet, ways), 0 <= island < ways.size
  proved require lists_all_ways(town, sheet, ways)
  require 1 <= toll <= town.bridges.size
  claim if result is some(bridge) { is_forced(town, sheet, bridge, toll) }
  claim every bridge: Int {
    (result == bridge) == is_only_bridge(town, sheet, island, bridge, toll)
  }

  proof lists_show_what_suits(town, sheet, ways)
  proof list_shows_what_an_island_takes(town, sheet, island, ways[island], toll)
  if not must_take(ways[island], toll) { return none }
  found = try only(0, town.bridges.size, bridge => {
    town.bridges[bridge].touches(island) and can_go_on(town, sheet, ways, bridge, toll)
  })

  proof only_bridge_is_forced(town, sheet, ways, island, found, toll)
  found
}

// The number in `from..to` that passes the test, unless none does or several do.
fn only(from: Int, to: Int, passes: pure fn(Int) -> Bool) -> Int? {
  claim if result is some(one) {
    from <= one < to and every n in from..to { passes(n) == (n == one) }
  }

  claim every one in from..to {
    if result is none and passes(one) {
      any other in from..to { other != one and passes(other) }
    }
  }

  var found: Int? = none
  for n in from..to {
    invariant every earlier in from..n { passes(earlier) == (found == earlier) }
    invariant if found is some(one) { from <= one < n and passes(one) }

    if not passes(n) { continue }
    if found is not none { return none }
    found = n
  }

  found
}

// A last blank bridge is easier to follow than a comparison of two islands, so it's given where it
// applies. A smudged island can have several ways, though, even with just one bridge blank.
fn plainest_reason(town: Town, sheet: Sheet, ways: [List<Way>], bridge: Int, toll: Int) -> Reason {
  proved require lists_all_ways(town, sheet, ways), 0 <= bridge < town.bridges.size
  proved require sheet.tolls[bridge] is none
  claim result is :only_match
    or (result is :last_bridge(island)
      and is_last_blank(town, sheet, island, bridge)
      and (town.totals[island] is not none or needs(town, sheet, island, toll)))

  for island in [town.bridges[bridge].a, town.bridges[bridge].b] {
    if town.is_smudged(island) and not must_take(ways[island], toll) { continue }
    if blank_bridges(town, sheet, island).size == 1 { return :last_bridge(island) }
  }

  :only_match
}

// About how many ways a person has to think through to see the step.
fn effort(town: Town, ways: [List<Way>], step: Step) -> Int {
  ends = town.bridges[step.bridge]
  match step.reason {
    :last_bridge(_) => 1
    :only_match => ways[ends.a].size + ways[ends.b].size
    :only_bridge(island) => {
      neighbors = town.bridges_at(island).map(bridge => town.bridges[bridge].across_from(island))
      ways[island].size
        + neighbors.filter(other => not ends.touches(other)).sum(other => ways[other].size)
    }
  }
}

// Whether a player who has only right tolls can't get stuck before writing all of this sheet's.
pub spec fn is_always_reached(town: Town, sheet: Sheet) -> Bool {
  every other: Sheet {
    if is_dead_end(town, other) { agrees(sheet, other) }
  }
}

// Whether a sheet is part of an answer, and nothing more follows from it.
pub spec fn is_dead_end(town: Town, sheet: Sheet) -> Bool {
  is_stuck(town, sheet) and any answer: Sheet {
    any stops: List<Int> { is_answer(town, answer, stops) and agrees(sheet, answer) }
  }
}

// Takes steps from a blank sheet for as long as there are any.
pub fn work_out(town: Town) -> Sheet {
  // So if this fills the sheet, the town can't have a second answer.
  claim every answer: Sheet {
    every stops: List<Int> {
      if is_answer(town, answer, stops) { agrees(result, answer) }
    }
  }

  claim result.tolls.size == town.bridges.size
  claim is_always_reached(town, result)

  var sheet = Sheet(town.bridges.size)
  while next_step(town, sheet) is some(step) {
    proof step_is_always_reached(town, sheet, step.bridge, step.toll)
    sheet.write(step.bridge, step.toll)
  }

  sheet
}
