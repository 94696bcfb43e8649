// The map of the town, with a ledger on each island and a place for a toll on each bridge.
import ./audit { Balance, balance, crossed_from }
import ./clicks
import ./focus
import ./game { Selection }
import ./journey
import ./layout { Point, bridge_center, far_corner, island_center, resting_place }
import ./peddler { Peddler }
import ./replay
import ./sales
import ./scenery { Blot, Buildings, Land, Planks }
import ./town { Role, Town, island_name }
import ./typing
import ./wording { numbers_text }

pub view TownMap(town: Town) {
  corner = far_corner(town)

  <svg
    id="map"
    class="map"
    class.playing={replay.is_playing}
    viewBox="0 0 {corner.x} {corner.y}"
    style.max-width="{corner.x * 1.4}px"
    role="group"
    aria-label="Map of the town"
  >
    <g aria-hidden="true">
      for island in 0..town.island_count() { <Land town={town} island={island}/> }
      for bridge in 0..town.bridges.size {
        <Planks town={town} bridge={bridge} is_paid={replay.shown_sheet.tolls[bridge] is not none}/>
      }
      for island in 0..town.island_count() {
        <Buildings
          town={town}
          island={island}
          is_lit={balance(replay.shown_town, replay.shown_sheet, island) == :balanced}
          has_peddler={replay.island == island and not replay.is_playing}
        />
      }
    </g>
    for bridge in 0..town.bridges.size { <Tollgate town={town} bridge={bridge}/> }
    for island in 0..town.island_count() { <Island town={replay.shown_town} island={island}/> }
    if replay.island is some(island) { <Walker town={town} island={island}/> }
  </svg>
}

// To stand still, he steps to the side of the nearest island, and turns to look at its ledger.
view Walker(town: Town, island: Int) {
  stance = journey.stance(town, game.stops, replay.walked)
  is_still = not replay.is_playing
  spot = if is_still { resting_place(town, island) } else { stance.position }

  (across, down) = (spot.x - stance.position.x, spot.y - stance.position.y)

  <g id="walker" aria-hidden="true" transform="translate({stance.position.text()})">
    <g class="footing" class.aside={is_still} style.translate="{across}px {down}px">
      <g transform="translate(0 8) scale({if is_still or stance.faces_left { -1 } else { 1 }} 1)">
        <Peddler plight={replay.plight} is_walking={replay.is_playing}/>
      </g>
    </g>
  </g>
}

// A round button on the map.
view Spot(target: Selection, center: Point, radius: Int, children: view(), ...g) {
  <g
    ...
    transform="translate({center.text()})"
    role="button"
    tabindex="0"
    aria-pressed={game.selection == target}
    on.focus={focus.arrive_at(target)}
    on.click={clicks.pick(target)}
    on.keydown.enter.prevent={typing.press_enter_on(target)}
    on.keydown.space.prevent={game.pick(target)}
  >
    <circle class="ring" r={radius}/>
    children()
  </g>
}

view Tollgate(town: Town, bridge: Int) {
  written = replay.shown_sheet.tolls[bridge]
  is_wrong = game.marked_bridges.has(bridge)
  notes = game.work.notes[bridge].sorted()
  warning = if is_wrong { ", breaks the walk" } else { "" }
  center = bridge_center(town, bridge)

  <Spot
    id="bridge-{bridge}"
    class="gate"
    class.wrong={is_wrong}
    class.unlit={written != game.sheet.tolls[bridge]}
    class.held={game.selection is :coin(held) and written == held}
    class.hinted={sales.is_hint_explained and sales.hint?.bridge() == bridge}
    aria-label="{town.bridges[bridge].name()} bridge, {contents(game.sheet.tolls[bridge], notes)}{warning}"
    target={:bridge(bridge)}
    center={center}
    radius={31}
  >
    if crossed_from(town, replay.shown_sheet, bridge) is some(island) {
      heading = island_center(town, island).heading_to(center)
      <path class="arrow" d="M20-14 39 0 20 14z" transform="rotate({heading.to_fixed(0)})"/>
    }
    <circle class="face" r="24"/>
    <Notes notes={notes}/>
    if game.selection == :bridge(bridge) and typing.half_typed is some(entry) {
      <circle class="face" r="24"/>
      <text class="typed">"{entry.toll}_"</text>
    } else if written is some(toll) {
      <g class="coin" key={toll}>
        <circle class="face" r="24"/>
        <circle class="rim" r="20.5"/>
        <text class="toll">"{toll}"</text>
      </g>
    } else if game.sheet.tolls[bridge] is some(toll) {
      <text class="unpaid">"{toll}"</text>
    }
  </Spot>
}

fn contents(written: Int?, notes: [Int]) -> Text {
  if written is some(toll) { return "toll {toll}" }
  if notes.is_empty() { "blank" } else { "maybe {numbers_text(notes, " or ")}" }
}

view Notes(notes: [Int]) {
  if notes.size > 0 {
    <rect class="scrap" x="-26" y="-24" width="52" height="48" rx="11"/>
  }
  if notes.size > 2 {
    <text class="notes" y="-8">{numbers_text(notes[..2], " ")}</text>
    <text class="notes" y="8">{numbers_text(notes[2..], " ")}</text>
  } else if notes.size > 0 {
    <text class="notes">{numbers_text(notes, " ")}</text>
  }
}

view Island(town: Town, island: Int) {
  state = balance(town, replay.shown_sheet, island)

  <Spot
    id="island-{island}"
    class="island"
    class.underfoot={replay.island == island}
    class.balanced={state == :balanced}
    class.wrong={state == :wrong}
    class.hinted={sales.hint is some(hint) and hint.islands(town).has(island)}
    aria-label={island_label(town, island, state)}
    target={:island(island)}
    center={island_center(town, island)}
    radius={54}
  >
    <text class="name" y="-21">{island_name(island)}</text>
    if town.totals[island] is some(total) { <text class="total" y="3">"{total}"</text> }
    match state {
      :owing(rest) => if rest != town.totals[island] {
        <text class="rest" y="26">"{rest} left"</text>
      }
      :balanced => <path class="mark" d="M-8 25l6 6 10-11"/>
      :wrong => <path class="mark" d="M-5 21l10 10m0-10-10 10"/>
      :smudged => <Blot seed={island}/>
    }
    if banner(town.role_of(island)) is some(words) {
      <Banner role={town.role_of(island)} words={words}/>
    }
  </Spot>
}

fn island_label(town: Town, island: Int, state: Balance) -> Text {
  role = if banner(town.role_of(island)) is some(words) { ", {words}" } else { "" }
  amount = if town.totals[island] is some(total) { ", total {total}" } else { "" }
  standing = match state {
    :owing(rest) => "{rest} left"
    :balanced => "balanced"
    :wrong => "doesn’t add up"
    :smudged => "smudged"
  }

  "{island_name(island)} island{role}{amount}, {standing}"
}

table banner(role: Role) -> Str? {
  :start      => "Start"
  :finish     => "Finish"
  :both_ends  => "Start & finish"
  :on_the_way => none
}

view Banner(role: Role, words: Str) {
  half = 12.0 + F64(words.size) * 4.2

  <g class="banner {role.name}" transform="translate(0 -44)">
    <path d="M{-half}-10H{half}l-5 10 5 10H{-half}l5-10z"/>
    <text>{words}</text>
  </g>
}
