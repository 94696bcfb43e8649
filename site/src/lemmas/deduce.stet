// Why each kind of step is certain, and why right tolls never lead to a dead end.
part of deduce

proof fn real_toll_can_go_on(
  town: Town,
  sheet: Sheet,
  ways: [List<Way>],
  answer: Sheet,
  stops: List<Int>,
  bridge: Int,
) {
  require covers_answer(town, sheet, ways), is_answer(town, answer, stops), agrees(sheet, answer)
  require 0 <= bridge < town.bridges.size, sheet.tolls[bridge] is none
  claim answer.tolls[bridge] is some(toll) and can_go_on(town, sheet, ways, bridge, toll)

  // Each end's real way is listed, and has this toll. Without these steps, the proof is slow.
  ends = town.bridges[bridge]
  prove any way in ways[ends.a] { fits_sheet(town, answer, ends.a, way) }
  prove any way in ways[ends.b] { fits_sheet(town, answer, ends.b, way) }
}

proof fn only_match_is_forced(town: Town, sheet: Sheet, ways: [List<Way>], bridge: Int, toll: Int) {
  require covers_answer(town, sheet, ways), 0 <= bridge < town.bridges.size
  require can_go_on(town, sheet, ways, bridge, toll)
  require every other in 1..=town.bridges.size {
    if can_go_on(town, sheet, ways, bridge, other) { other == toll }
  }

  claim is_forced(town, sheet, bridge, toll)

  prove every answer: Sheet {
    every stops: List<Int> {
      if is_answer(town, answer, stops) and agrees(sheet, answer) { answer.tolls[bridge] == toll }
    }
  } by {
    real_toll_can_go_on(town, sheet, ways, answer, stops, bridge)
  }
}

proof fn only_bridge_is_forced(
  town: Town,
  sheet: Sheet,
  ways: [List<Way>],
  island: Int,
  bridge: Int,
  toll: Int,
) {
  require covers_answer(town, sheet, ways), 0 <= bridge < town.bridges.size
  require 0 <= island < ways.size, 1 <= toll <= town.bridges.size
  require can_go_on(town, sheet, ways, bridge, toll)
  require every way in ways[island] { way.has(toll) }
  require every other in 0..town.bridges.size {
    if town.bridges[other].touches(island) and can_go_on(town, sheet, ways, other, toll) {
      other == bridge
    }
  }

  claim is_forced(town, sheet, bridge, toll)

  prove every answer: Sheet {
    every stops: List<Int> {
      if is_answer(town, answer, stops) and agrees(sheet, answer) { answer.tolls[bridge] == toll }
    }
  } by {
    prove answer.has(toll)

    // The toll's real bridge is at this island and can take it, so it's the one that was found.
    if answer.bridge_with(toll) is some(real) {
      prove town.bridges[real].touches(island)
      real_toll_can_go_on(town, sheet, ways, answer, stops, real)
    }
  }
}

proof fn list_shows_what_an_island_takes(
  town: Town,
  sheet: Sheet,
  island: Int,
  listed: [Way],
  toll: Int,
) {
  require lists_ways(town, sheet, island, listed)
  claim can_take(listed, toll) == could_take(town, sheet, island, toll)
  claim must_take(listed, toll) == needs(town, sheet, island, toll)
}

proof fn lists_show_what_suits(town: Town, sheet: Sheet, ways: [List<Way>]) {
  require lists_all_ways(town, sheet, ways)
  claim every bridge, ends in town.bridges {
    every toll in 1..=town.bridges.size {
      can_go_on(town, sheet, ways, bridge, toll) == suits(town, sheet, bridge, toll)
    }
  } by {
    list_shows_what_an_island_takes(town, sheet, ends.a, ways[ends.a], toll)
    list_shows_what_an_island_takes(town, sheet, ends.b, ways[ends.b], toll)
  }
}

proof fn real_toll_suits(
  town: Town,
  sheet: Sheet,
  answer: Sheet,
  stops: List<Int>,
  bridge: Int,
  toll: Int,
) {
  require is_answer(town, answer, stops), agrees(sheet, answer), 0 <= bridge < town.bridges.size
  require sheet.tolls[bridge] is none, answer.tolls[bridge] == toll
  claim suits(town, sheet, bridge, toll)

  ends = town.bridges[bridge]
  prove every island in [ends.a, ends.b] { could_take(town, sheet, island, toll) } by {
    real_tolls_are_a_way(town, answer, stops, island)
  }
}

proof fn more_tolls_leave_fewer_ways(town: Town, sheet: Sheet, fuller: Sheet, island: Int) {
  require agrees(sheet, fuller)
  claim every way: Way {
    if is_way(town, fuller, island, way) { is_way(town, sheet, island, way) }
  }
}

proof fn what_suits_did_before(town: Town, sheet: Sheet, fuller: Sheet, bridge: Int, toll: Int) {
  require agrees(sheet, fuller), suits(town, fuller, bridge, toll)
  claim suits(town, sheet, bridge, toll)

  more_tolls_leave_fewer_ways(town, sheet, fuller, town.bridges[bridge].a)
  more_tolls_leave_fewer_ways(town, sheet, fuller, town.bridges[bridge].b)
}

// Right tolls only rule out a step's rivals, so it's still there to be taken.
proof fn step_outlasts_right_tolls(
  town: Town,
  sheet: Sheet,
  fuller: Sheet,
  bridge: Int,
  toll: Int,
) {
  require follows(town, sheet, bridge, toll),
    agrees(sheet, fuller),
    suits(town, fuller, bridge, toll)
  claim follows(town, fuller, bridge, toll)

  prove if is_only_match(town, sheet, bridge, toll) {
    is_only_match(town, fuller, bridge, toll)
  } by {
    prove every rival in 1..=town.bridges.size {
      if suits(town, fuller, bridge, rival) { rival == toll }
    } by {
      what_suits_did_before(town, sheet, fuller, bridge, rival)
    }
  }

  prove every island in 0..town.totals.size {
    if is_only_bridge(town, sheet, island, bridge, toll) {
      is_only_bridge(town, fuller, island, bridge, toll)
    }
  }
}

proof fn step_is_always_reached(town: Town, sheet: Sheet, bridge: Int, toll: Int) {
  require is_always_reached(town, sheet)
  require is_forced(town, sheet, bridge, toll), follows(town, sheet, bridge, toll)
  claim every other: Sheet {
    if is_dead_end(town, other) { agrees(sheet, other) and other.tolls[bridge] == toll }
  } by {
    prove every answer: Sheet {
      every stops: List<Int> {
        if is_answer(town, answer, stops) and agrees(other, answer) { other.tolls[bridge] == toll }
      }
    } by {
      if other.tolls[bridge] is none {
        real_toll_suits(town, other, answer, stops, bridge, toll)
        step_outlasts_right_tolls(town, sheet, other, bridge, toll)
      }
    }
  }
}
