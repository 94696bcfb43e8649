// The parts of the map that are only there to be looked at.
import random
import ./layout { Point, island_center, open_shores, polar }
import ./town { Town }

// A rounded outline that differs a little for each seed.
fn coastline(radius: F64, seed: Int) -> Text {
  var rng = random.new(seed)
  rounded(List.filled_by(12, step => polar(F64(step) * 30.0, radius + rng.float() * 7.0)))
}

fn rounded(corners: [Point]) -> Text {
  var path = "M{corners[corners.size - 1].toward(corners[0], 0.5).text()}"
  for step, corner in corners {
    path.add("Q{corner.text()} {corner.toward(corners[(step + 1) % corners.size], 0.5).text()}")
  }

  path
}

// A number that sets an island apart. A smudged one goes by its bridges, for want of a total.
fn character(town: Town, island: Int) -> Int {
  town.totals[island] else town.bridges_at(island).sum()
}

fn seed_of(town: Town, island: Int) -> Int {
  character(town, island) * town.island_count() + island
}

// Where an island's house stands, and then its tree, if it has one.
fn plots(town: Town, island: Int) -> List<Point> {
  var rng = random.new(seed_of(town, island))
  var shores = open_shores(town, island)
  rng.shuffle(edit shores)

  // Those to the south stand further out, so that they don't hide the ledger.
  shores.first_items(rng.between(1, 2)).map(heading => {
    polar(heading, if 0.0 < heading < 180.0 { 62.0 } else { 52.0 })
  })
}

pub view Land(town: Town, island: Int) {
  center = island_center(town, island)

  <g transform="translate({center.text()})">
    <g class="shallows"><Shore town={town} island={island} width={16.0}/></g>
    <g class="bank" transform="translate(0 4)">
      <Shore town={town} island={island} width={5.0}/>
    </g>
    <g class="sand"><Shore town={town} island={island} width={5.0}/></g>
    <g class="grass"><Shore town={town} island={island} width={0.0}/></g>
  </g>
}

view Shore(town: Town, island: Int, width: F64) {
  <path d={coastline(41.0 + width, seed_of(town, island))}/>
  for index, plot in plots(town, island) key index {
    <circle cx={plot.x * 0.5} cy={plot.y * 0.5} r={29.0 + width}/>
    <ellipse cx={plot.x * 0.92} cy={plot.y * 0.92} rx={21.0 + width} ry={18.0 + width}/>
  }
}

// The peddler stands still to the east or southeast, and whatever is there fades behind him.
pub view Buildings(town: Town, island: Int, is_lit: Bool, has_peddler: Bool) {
  center = island_center(town, island)

  for index, plot in plots(town, island) key index {
    <g
      class.behind-him={has_peddler and plot.x > 0.0 and plot.y >= 0.0}
      transform="translate({center.x + plot.x} {center.y + plot.y + 6.0})"
    >
      if index == 0 {
        <House roof={character(town, island) % 3} is_lit={is_lit}/>
      } else {
        <Tree/>
      }
    </g>
  }
}

view House(roof: Int, is_lit: Bool) {
  <g class="house roof-{roof}" class.lit={is_lit}>
    <path class="smoke" d="M7-33q-5-4 0-8t0-8"/>
    <path class="wall" d="M5-18v-12h5v12zM-12 2v-17h24v17z"/>
    <path class="roof" d="M-16-14 0-30l16 16z"/>
    <path class="door" d="M-8 2v-8a3 3 0 0 1 6 0v8z"/>
    <path class="window" d="M2-10h7v7h-7z"/>
  </g>
}

view Tree() {
  <path class="trunk" d="M0 2v-10"/>
  <path class="leaves" d="M-6-6a7 7 0 0 1-3-13a9 9 0 0 1 18 0a7 7 0 0 1-3 13z"/>
}

// A pool of ink with seven lobes, each a narrow neck and then a round head.
fn splash(seed: Int) -> Text {
  var rng = random.new(seed), corners = List<Point>()
  for lobe in 0..7 {
    heading = (F64(lobe) + rng.float() * 0.3) * 360.0 / 7.0
    (reach, spread) = (18.0 + rng.float() * 9.0, 10.0 + rng.float() * 7.0)
    corners.extend([
      polar(heading - 26.0, 11.0),
      polar(heading - spread, reach),
      polar(heading + spread, reach),
    ])
  }

  rounded(corners)
}

// It's about as large as a total, and differs a little for each seed.
pub view Blot(seed: Int) {
  <g class="blot" transform="translate(0 10) scale(1.08 .84)">
    <path class="stain" d={splash(seed)}/>
    <path class="ink" d={splash(seed)}/>
    <g transform="scale({if seed % 2 == 0 { 1 } else { -1 }} 1)">
      <circle class="ink" cx="29" cy="-9" r="2.6"/>
      <circle class="ink" cx="-27" cy="16" r="2"/>
      <circle class="ink" cx="-31" cy="9" r="1.2"/>
    </g>
    <path class="gleam" d="M-9-2q1-6 8-7"/>
  </g>
}

pub view Planks(town: Town, bridge: Int, is_paid: Bool) {
  from = island_center(town, town.bridges[bridge].a)
  to = island_center(town, town.bridges[bridge].b)
  end = from.distance_to(to) - 40.0

  <g
    class="planks"
    class.paid={is_paid}
    transform="translate({from.text()}) rotate({from.heading_to(to).to_fixed(0)})"
  >
    <path class="shade" d="M50 5H{end - 10.0}"/>
    <path class="deck" d="M40 0H{end}"/>
    <path class="gaps" d="M46 0H{end}"/>
    <path class="rails" d="M40-12H{end}M40 12H{end}"/>
    <path class="posts" d="M41-12h0M41 12h0M{end - 1.0}-12h0M{end - 1.0} 12h0"/>
  </g>
}
