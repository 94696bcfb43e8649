// The towns that can be played. Each is generated from its place in the atlas.
import ./generate { Plan, generate }
import ./puzzle { Puzzle }

pub const towns_per_rank = 12

pub table Rank | title: Str    | plural: Str    | columns: Int | rows: Int | bridge_count: Int {
  hamlet       | "Hamlet"      | "Hamlets"      | 3            | 2         | 7
  village      | "Village"     | "Villages"     | 3            | 3         | 13
  borough      | "Borough"     | "Boroughs"     | 4            | 3         | 20
  city         | "City"        | "Cities"       | 4            | 4         | 28
  capital      | "Capital"     | "Capitals"     | 4            | 4         | 30
  wet_village  | "Wet village" | "Wet villages" | 3            | 3         | 13
  wet_borough  | "Wet borough" | "Wet boroughs" | 4            | 3         | 20
}

pub type TownNumber = Int where 1 <= it <= towns_per_rank

pub data Place { rank: Rank = :hamlet, number: TownNumber = 1 }

// The two lists' sizes have no common factor, so no name comes round twice.
const name_starts: List<Text> = [
  "Penny", "Grumble", "Muddle", "Drizzle", "Blister", "Tithe", "Groat", "Pinch", "Weary", "Fleece",
  "Dole", "Trudge", "Farthing",
]

const name_ends: List<Text> = ["ford", "wick", "mere", "bury", "mouth", "marsh", "bridge"]

pub fn places_of(rank: Rank) -> List<Place> {
  List.filled_by(towns_per_rank, index => Place { rank, number: index + 1 })
}

pub fn all_places() -> List<Place> { Rank.all.flat_map(places_of) }

pub fn Place.name(self) -> Text {
  "{name_starts[@position() % name_starts.size]}{name_ends[@position() % name_ends.size]}"
}

pub fn place_named(name: Str) -> Place? {
  all_places().first_where(place => place.name().equals_no_case_ascii(name))
}

// Every fourth town is a round trip.
pub fn Place.is_round_trip(self) -> Bool { @number % 4 == 0 }

// Where it is in `all_places()`.
pub fn Place.position(self) -> Int { Int(@rank) * towns_per_rank + @number - 1 }

pub fn Place.puzzle(self) -> Puzzle { generate(@plan(), seeds(@rank)[@number - 1]) }

fn Place.plan(self) -> Plan {
  Plan {
    columns: @rank.columns,
    rows: @rank.rows,
    bridge_count: @rank.bridge_count,
    is_round_trip: @is_round_trip(),
    smudged: @smudged_initials().bytes.map(initial => Int(initial - 'A')),
  }
}

fn Place.smudged_initials(self) -> Text {
  match @rank {
    :wet_village => village_smudges[@number - 1]
    :wet_borough => borough_smudges[@number - 1]
    else => ""
  }
}

// Most random towns are easy, however large they are, and a search for a hard one is too slow for
// the page. So these were picked beforehand by `find_seed`, in atlas.tests, and the wet
// towns' from among the seeds that `find_smudges` succeeds with.
table seeds(rank: Rank) -> List<Int> {
  :hamlet      => [0, 1, 2, 3, 4, 5, 6, 7, 8, 9, 10, 11]
  :village     => [12, 13, 14, 15, 1048, 1565, 30, 175, 2912, 2313, 8362, 239]
  :borough     => [72, 229, 650, 99, 652, 1037, 1434, 3055, 3668, 3921, 3550, 493991]
  :city        => [204, 445, 734, 7407, 292, 4193, 9654, 10063, 5468, 43617, 92842, 14579]
  :capital     => [9432, 2401, 3506, 2703, 736, 4613, 282, 4135, 6812, 8229, 13294, 36131]
  :wet_village => [102, 3, 694, 21, 56, 47, 329, 4494, 860, 1272, 1496, 7466]
  :wet_borough => [30, 42, 14, 21, 174, 183, 93, 0, 337, 497, 2138, 524]
}

// The initials of each wet town's smudged islands. The owner gave Wearymouth's, and the rest are
// from `find_smudges`, in atlas.tests.
const village_smudges: List<Text> = [
  "ACGH", "CEFGHI", "ABDEF", "CDFHI", "ADEGHI", "ABCGH", "AFGHI", "AFGH", "BDFG", "BCDEH", "BFGH",
  "AEFH",
]

const borough_smudges: List<Text> = [
  "ADFGI", "ACDGL", "ABDHK", "BEHJL", "BDEHK", "BCFJKL", "ADFJL", "ADEJL", "BFIJL", "CEHIKL",
  "BDGIK", "ACDEK",
]
