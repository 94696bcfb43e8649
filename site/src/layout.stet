// Where things are on the map, in the units of its viewBox.
import math { tau }
import ./town { Town }

const spacing = 176.0
const margin = 84.0

pub data Point { x: F64, y: F64 }

// As SVG writes it.
pub fn Point.text(self) -> Text { "{@x.to_fixed(1)} {@y.to_fixed(1)}" }

pub fn Point.toward(self, other: Point, fraction: F64) -> Point {
  Point { x: @x + (other.x - @x) * fraction, y: @y + (other.y - @y) * fraction }
}

pub fn Point.distance_to(self, other: Point) -> F64 { (other.x - @x).hypot(other.y - @y) }

// Whether `other` is straight ahead, for someone who looks along `direction`.
pub fn Point.faces(self, other: Point, direction: Point) -> Bool {
  (across, down) = (other.x - @x, other.y - @y)
  across * direction.y == down * direction.x and across * direction.x + down * direction.y > 0.0
}

// In degrees, clockwise from east.
pub fn Point.heading_to(self, other: Point) -> F64 {
  ((other.y - @y).atan2(other.x - @x) * 360.0 / tau).round()
}

pub fn polar(degrees: F64, distance: F64) -> Point {
  angle = degrees * tau / 360.0
  Point { x: angle.cos() * distance, y: angle.sin() * distance }
}

pub fn island_center(town: Town, island: Int) -> Point {
  Point {
    x: margin + spacing * F64(island % town.columns),
    y: margin + spacing * F64(island / town.columns),
  }
}

pub fn bridge_center(town: Town, bridge: Int) -> Point {
  ends = town.bridges[bridge]
  island_center(town, ends.a).toward(island_center(town, ends.b), 0.5)
}

// Where the peddler stands still, between the island's writing and the coin to its east.
pub fn resting_place(town: Town, island: Int) -> Point {
  center = island_center(town, island)
  Point { x: center.x + 47.0, y: center.y + 29.0 }
}

pub fn far_corner(town: Town) -> Point {
  last = island_center(town, town.island_count() - 1)
  Point { x: last.x + margin, y: last.y + margin }
}

// The headings in which an island has room for a house or a tree, with no bridge or banner there.
pub fn open_shores(town: Town, island: Int) -> List<F64> {
  center = island_center(town, island)
  var taken = town.bridges_at(island).map(bridge => center.heading_to(bridge_center(town, bridge)))
  if town.role_of(island) != :on_the_way { taken.extend([-135.0, -90.0, -45.0]) }
  [-135.0, -90.0, -45.0, 0.0, 180.0, 45.0, 135.0].filter(heading => not taken.has(heading))
}
