// The reasons that a hint can give, and what has to be true for the troll to give each one.
import json { Json }
import ./rules { written_at }
import ./sheet { Sheet }
import ./town { Town }
import ./ways { Way, is_way }

pub type Reason =
  // The island has one blank bridge, which takes what's left of its total. If that's smudged, it
  // takes what's left of the island's only way.
  | last_bridge(island: Int)
  // The island needs this toll, and only one neighbor can take it.
  | only_bridge(island: Int)
  // The islands at the bridge's two ends have only this toll in common.
  | only_match

// Saves keep the name that the case was first released with.
pub Reason is Json { only_bridge as "only_way" }

pub data Step { bridge: Int, toll: Int, reason: Reason }
pub Step is Json

// Whether a step's reason is true. It takes only the ledgers and the sheet to see that.
pub spec fn is_justified(town: Town, sheet: Sheet, step: Step) -> Bool {
  suits(town, sheet, step.bridge, step.toll) and match step.reason {
    :last_bridge(island) => is_last_blank(town, sheet, island, step.bridge)
      and (town.totals[island] is not none or needs(town, sheet, island, step.toll))
    :only_bridge(island) => is_only_bridge(town, sheet, island, step.bridge, step.toll)
    :only_match => is_only_match(town, sheet, step.bridge, step.toll)
  }
}

// Whether a step's reason gives its toll, when it's read against a sheet that may have wrong tolls.
// A last blank bridge takes only its own island into account.
pub spec fn gives_its_toll(town: Town, sheet: Sheet, step: Step) -> Bool {
  match step.reason {
    :last_bridge(island) => 0 <= island < town.totals.size
      and is_last_blank(town, sheet, island, step.bridge)
      and is_left_over(town, sheet, island, step.toll)
    :only_bridge(island) => is_only_bridge(town, sheet, island, step.bridge, step.toll)
    :only_match => is_only_match(town, sheet, step.bridge, step.toll)
  }
}

// Whether one step of reasoning puts this toll on this bridge.
pub spec fn follows(town: Town, sheet: Sheet, bridge: Int, toll: Int) -> Bool {
  has_one_bridge = any island in 0..town.totals.size {
    is_only_bridge(town, sheet, island, bridge, toll)
  }

  is_only_match(town, sheet, bridge, toll) or has_one_bridge
}

pub spec fn is_stuck(town: Town, sheet: Sheet) -> Bool {
  every bridge in 0..town.bridges.size {
    every toll in 1..=town.bridges.size { not follows(town, sheet, bridge, toll) }
  }
}

pub spec fn is_last_blank(town: Town, sheet: Sheet, island: Int, bridge: Int) -> Bool {
  0 <= bridge < town.bridges.size == sheet.tolls.size and every other, ends in town.bridges {
    (ends.touches(island) and sheet.tolls[other] is none) == (other == bridge)
  }
}

pub spec fn is_left_over(town: Town, sheet: Sheet, island: Int, toll: Int) -> Bool {
  require sheet.tolls.size == town.bridges.size, 0 <= island < town.totals.size

  if town.totals[island] is some(total) { return toll == total - written_at(town, sheet, island) }
  not sheet.has(toll) and could_take(town, sheet, island, toll) and needs(town, sheet, island, toll)
}

pub spec fn is_only_bridge(town: Town, sheet: Sheet, island: Int, bridge: Int, toll: Int) -> Bool {
  0 <= bridge < town.bridges.size
    and needs(town, sheet, island, toll)
    and every other, ends in town.bridges {
      (ends.touches(island) and suits(town, sheet, other, toll)) == (other == bridge)
    }
}

pub spec fn is_only_match(town: Town, sheet: Sheet, bridge: Int, toll: Int) -> Bool {
  1 <= toll <= town.bridges.size and every other in 1..=town.bridges.size {
    suits(town, sheet, bridge, other) == (other == toll)
  }
}

// Whether the bridge is blank, the toll is unplaced, and the islands at both ends could take it.
pub spec fn suits(town: Town, sheet: Sheet, bridge: Int, toll: Int) -> Bool {
  0 <= bridge < town.bridges.size == sheet.tolls.size
    and sheet.tolls[bridge] is none
    and not sheet.has(toll)
    and could_take(town, sheet, town.bridges[bridge].a, toll)
    and could_take(town, sheet, town.bridges[bridge].b, toll)
}

pub spec fn could_take(town: Town, sheet: Sheet, island: Int, toll: Int) -> Bool {
  any way: Way { is_way(town, sheet, island, way) and way.has(toll) }
}

pub spec fn needs(town: Town, sheet: Sheet, island: Int, toll: Int) -> Bool {
  every way: Way {
    if is_way(town, sheet, island, way) { way.has(toll) }
  }
}
