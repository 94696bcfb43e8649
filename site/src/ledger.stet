// The ledger of the island that's picked, or of the two at the ends of the bridge that's picked.
import ./game
import ./rules { blank_bridges }
import ./town { island_name }
import ./ways { possible_ways }
import ./wording { pairing_rule, way_text }

// A longer list would be no help to anyone.
const most_ways_listed = 12

// This outlasts the view, which goes whenever a solved town is on the page.
var shows_ways = false

pub view Ledgers() {
  <section class="panel" aria-label="Ledgers">
    <header>
      <h2>"Ledgers"</h2>
      <label>
        <input type="checkbox" role="switch" checked={edit @shows_ways}/>"Do the sums for me"
      </label>
    </header>
    for island in picked_islands() { <Ledger island={island}/> }
    if picked_islands().is_empty() {
      <small>"Pick an island or a bridge to open the books."</small>
    }
  </section>
}

fn picked_islands() -> List<Int> {
  match game.selection {
    :island(island) => [island]
    :bridge(bridge) => [game.town.bridges[bridge].a, game.town.bridges[bridge].b]
    else => []
  }
}

view Ledger(island: Int) {
  <article class="ledger">
    <header>
      <h3>{island_name(island)}</h3>
      <span class="sum">{sum_text(island)}</span>
    </header>
    <small>{pairing_rule(game.town, island)}</small>
    if @shows_ways { <Ways island={island}/> }
  </article>
}

fn sum_text(island: Int) -> Text {
  placed = game.town.bridges_at(island).filter_map(bridge => game.sheet.tolls[bridge]).sorted()
  blanks = blank_bridges(game.town, game.sheet, island)
  var terms = placed.map(toll => "{toll}")
  terms.grow_by(blanks.size, "?")
  total = game.town.totals[island] else return "{terms.join(" + ")} = smudged"
  sign = if blanks.is_empty() and placed.sum() != total { "≠" } else { "=" }
  "{terms.join(" + ")} {sign} {total}"
}

view Ways(island: Int) {
  live ways = possible_ways(game.town, game.sheet, island)

  <ul class="ways" aria-label="Ways to make {island_name(island)}’s total">
    if @ways.is_empty() and game.town.is_smudged(island) {
      <li>"No way fits the tolls that you’ve placed."</li>
    } else if @ways.is_empty() {
      <li class="danger">"It can’t add up with the tolls that you’ve placed."</li>
    } else if @ways.size > most_ways_listed {
      <li>"There are still {@ways.size} ways. Try a quieter island."</li>
    } else {
      for index, way in @ways key index { <li>{way_text(game.town, island, way)}</li> }
    }
  </ul>
}
