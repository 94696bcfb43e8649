// Random play, against a plain model of which kept hint should show.
import random
import test_tabs { BrowserTab, css, open_tab }
import ./atlas { all_places, place_named }
import ./audit
import ./hints { Hint, hint_for, last_to_apply }
import ./playing { choose, erase, open_muted, put, shown_tolls, text_of }
import ./puzzle { Puzzle }
import ./reasons { Step }
import ./samples { sheet_of }
import ./town { Town, island_name }
import ./ways { possible_ways }

with test_tabs

// `toll` is what was on the hint's bridge when it was bought. Here a blank bridge has a zero.
data Paid { hint: Hint, toll: Int, is_explained: Bool = false }

fn suits(town: Town, tolls: [Int], bridge: Int, toll: Int) -> Bool {
  ends = town.bridges[bridge]
  tolls[bridge] == 0 and not tolls.has(toll) and [ends.a, ends.b].all(island => {
    possible_ways(town, sheet_of(tolls), island).any(way => way.has(toll))
  })
}

fn reason_gives_toll(town: Town, tolls: [Int], step: Step) -> Bool {
  match step.reason {
    :last_bridge(island) => {
      bridges = town.bridges_at(island)
      if bridges.filter(bridge => tolls[bridge] == 0) != [step.bridge] { return false }
      filled = bridges.map(bridge => if bridge == step.bridge { step.toll } else { tolls[bridge] })
      total = town.totals[island]
        else return possible_ways(town, sheet_of(tolls), island) == [filled.sorted()]

      filled.sum() == total
    }
    :only_bridge(island) => possible_ways(town, sheet_of(tolls), island)
        .all(way => way.has(step.toll))
      and town.bridges_at(island).filter(bridge => suits(town, tolls, bridge, step.toll))
        == [step.bridge]
    :only_match => List
        .filled_by(tolls.size, index => index + 1)
        .filter(toll => suits(town, tolls, step.bridge, toll))
      == [step.toll]
  }
}

fn should_show(town: Town, tolls: [Int], has_red: Bool, paid: Paid) -> Bool {
  :step(step) = paid.hint else return tolls[paid.hint.bridge()] == paid.toll
  tolls[step.bridge] == 0 and not has_red and reason_gives_toll(town, tolls, step)
}

// Returns which of the hints is on show.
fn check_booth(tab: BrowserTab, town: Town, tolls: [Int], kept: [Paid], sold: Int) -> Int? {
  has_red = tab.count(css(".wrong")) > 0
  (button, rings) = (text_of(tab, "#ask"), tab.texts(css(".hinted .name")))
  shown = kept.find_last_where(paid => should_show(town, tolls, has_red, paid)) else {
    expect button.starts_with("Buy a hint for {sold + 1} coin") and rings.is_empty()
    return none
  }

  Paid { hint, is_explained, .. } = copy kept[shown]
  expect rings == hint.islands(town).map(island_name)
  if is_explained {
    expect button == (if hint is :step(_) { "Write it in" } else { "Rub it out" })
    expect tab.texts(css("#speech p")) == hint.explanation(town, sheet_of(tolls))
  } else {
    expect button == "Tell me more" and text_of(tab, "#speech") == hint.nudge(town)
  }

  shown
}

type Move = ask | right_toll | any_toll | erase | undo | clear | reload | other_town | other_tab

const odds: List<Move> = [
  :ask, :ask, :ask, :ask, :ask, :ask, :ask, :right_toll, :right_toll, :right_toll, :any_toll,
  :any_toll, :erase, :erase, :erase, :undo, :clear, :reload, :other_town, :other_tab,
]

fn play(name: Str, puzzle: Puzzle, seed: Int) {
  address = "/?town={name.lower_ascii()}"
  tabs = [open_muted(address), open_tab(address)]
  var rng = random.new(seed), current = 0, kept = List<Paid>(), sold = 0
  for _ in 0..60 {
    tab = tabs[current]
    if tab.is_visible("Solve it again") {
      kept.clear()
      tab.click("Solve it again")
    }

    tolls = shown_tolls(tab)
    shown = check_booth(tab, puzzle.town, tolls, kept, sold)
    bridge = rng.below(tolls.size)
    match odds[rng.below(odds.size)] {
      :ask => {
        tab.click(css("#ask"))
        if shown is some(index) {
          kept[index].is_explained = true
          continue
        }

        hint = hint_for(puzzle, sheet_of(tolls)) else panic("an unsolved town has a hint")
        toll = tolls[hint.bridge()]
        expect not kept.any(paid => paid.hint == hint and paid.toll == toll)
        kept.push(Paid { hint, toll })
        sold += 1
      }
      :right_toll => put(tab, bridge, puzzle.answer.tolls[bridge] else panic("an answer is full"))
      :any_toll => put(tab, bridge, 1 + rng.below(tolls.size))
      :erase => erase(tab, bridge)
      :undo => if not tab.is_disabled("Undo") { tab.click("Undo") }
      :clear => if not tab.is_disabled("Clear") { tab.click("Clear") }
      :reload => tab.reload()
      :other_town => for town in ["Grumblewick", name] { choose(tab, town) }
      :other_tab => current = 1 - current
    }
  }
}

test "whatever is played, the latest paid hint that applies shows, and none is sold twice" {
  set_time_limit(120s)
  name = each("Pennyford", "Drizzlebury", "Farthingmarsh", "Wearymouth")
  puzzle = (place_named(name) else panic("{name} has gone")).puzzle()
  play(name, puzzle, each(0..4))
}

// Only the large towns have every kind of reason, and they're too slow to play like that.
test "in every town, a hint applies to another sheet just when the model says so" {
  set_time_limit(120s)
  var rng = random.new(1), reasons_that_held = Set<Text>()
  for place in all_places() {
    puzzle = place.puzzle()
    (town, count) = (puzzle.town, puzzle.town.last_toll())
    var sheet = sheet_of(List.filled(count, 0))
    while hint_for(puzzle, sheet) is some(hint) and hint is :step(step) {
      for _ in 0..6 {
        var other = copy sheet
        bridge = rng.below(count)
        if rng.chance(0.3) {
          other.erase(bridge)
        } else {
          other.write(bridge, 1 + rng.below(count))
        }

        tolls = other.tolls.map(toll => toll else 0)
        has_red = not audit.faults(town, other).is_empty()
        holds = should_show(town, tolls, has_red, Paid { hint, toll: 0 })
        expect (last_to_apply(puzzle, other, [hint]) == 0) == holds
        if holds {
          reasons_that_held.add(hint.nudge(town).cut('.').1 else "")
          expect hint.explanation(town, other)
            .join(" ")
            .ends_with("{town.bridges[step.bridge].name()}.")
        }
      }

      sheet.write(step.bridge, step.toll)
    }
  }

  expect reasons_that_held.size == 3
}
