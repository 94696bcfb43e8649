// What's kept in the browser from one visit to the next.
import json { Json }
import ./atlas { Place, all_places }
import ./hints { Hint, applies, hint_for, last_to_apply }
import ./puzzle { Puzzle }
import ./sheet { Sheet }
import ./work { Work }

pub data PaidHint { hint: Hint, is_explained: Bool = false }
pub PaidHint is Json

// Earlier releases kept just one hint, as the tolls that it was bought for.
pub data Purchase { tolls: List<Int?>, is_explained: Bool = false }
pub Purchase is Json

// Other files change the debt, the hints and the star only by the methods here, which have claims.
pub type Record {
  pub tolls: List<Int?> = [],
  pub notes: List<List<Int>> = [],
  pub readonly hints_bought: u16 = 0,
  // Those bought since the town was last solved, oldest first.
  pub readonly hints: List<PaidHint> = [],
  purchase: Purchase? = none,
  pub readonly was_solved: Bool = false,
  pub readonly has_star: Bool = false,
}

pub Record is Json

// Towns are known by their names.
pub data Progress {
  towns: Map<Text, Record> = Map(),
  last_town: Text = "",
  // The towns whose records couldn't be read. The next save leaves them out.
  damaged_towns: List<Text> = [],
}

pub Progress is Json {
  is_saved = true
  skip damaged_towns
}

pub fn read_progress(text: Str) -> Progress? {
  json.try_decode<Progress>(text) else try salvage(text)
}

// Reads each record by itself, so that a damaged one costs only its own town.
fn salvage(text: Str) -> Progress? {
  lenient = json.Options { allow_duplicates: true, keep_deeper_raw: true }
  save = json.parse_with(text, lenient) catch _ { return none }
  records = save.at("towns")
  var towns = Map<Text, Record>()
  for entry in try records.as_object() {
    if json.try_decode<Record>(entry.value.json()) is some(record) { towns[entry.name] = record }
  }

  names = all_places().map(place => place.name())
  damaged_towns = names.filter(name => records.get(name) is not none and not towns.has(name))
  Progress { towns, last_town: save.at("last_town").as_text() else "", damaged_towns }
}

pub fn Progress.record_of(self, place: Place) -> Record { @towns.get(place.name()) else Record {} }

// Saves a change to the record that a tab had `seen`, unless another tab has changed it since.
// Returns whether it did.
pub fn Progress.update(edit self, name: Text, seen: Record, changed: Record) -> Bool {
  spec is_current = ((old @towns).get(name) else Record {}) == seen
  claim result == is_current
  claim if is_current { @towns.get(name) == changed } else { @towns == old @towns }
  claim every other, record in old @towns {
    if other != name { @towns.get(other) == record }
  }

  @last_town = name
  if (@towns.get(name) else Record {}) != seen { return false }
  @towns[name] = changed
  true
}

// The next town that's unsolved, going round the atlas, or simply the next if they're all solved.
pub fn Progress.next_after(self, place: Place) -> Place {
  var places = all_places()
  places.rotate_left(place.position() + 1)
  places.first_where(other => not @record_of(other).was_solved) else places[0]
}

pub type Standing = untouched | begun | solved | starred

pub fn Record.standing(self) -> Standing {
  if @has_star { return :starred }
  if @was_solved { return :solved }
  if @tolls.all(toll => toll is none) and @notes.flatten().is_empty() { :untouched } else { :begun }
}

// Where the hint that should show is, among those that have been paid for.
pub fn Record.hint_on_show(self, puzzle: Puzzle, sheet: Sheet) -> Int? {
  require sheet.tolls.size == puzzle.town.bridges.size
  claim if result is some(shown) {
    0 <= shown < @hints.size and applies(puzzle, sheet, @hints[shown].hint)
  }

  claim every index, paid in @hints {
    if applies(puzzle, sheet, paid.hint) { result is some(shown) and index <= shown }
  }

  last_to_apply(puzzle, sheet, @hints.map(paid => paid.hint))
}

pub fn Record.buy_hint(edit self, puzzle: Puzzle, sheet: Sheet) {
  require sheet.tolls.size == puzzle.town.bridges.size
  spec is_needed = sheet != puzzle.answer
    and every paid in old @hints { not applies(puzzle, sheet, paid.hint) }
  claim if is_needed {
    Int(@hints_bought) == min(Int(old @hints_bought) + 1, Int(u16.max_value()))
      and @hints.last() is some(bought)
      and @hints == old @hints + [bought]
      and applies(puzzle, sheet, bought.hint)
      and not bought.is_explained
  } else {
    identical(self, old self)
  }

  claim identical(self, Record { ..old self, hints_bought: @hints_bought, hints: @hints })

  // Nobody pays for a hint that they have.
  claim if @hints_bought != old @hints_bought {
    @hints.last() is some(bought) and every paid in old @hints { paid.hint != bought.hint }
  }

  if @hint_on_show(puzzle, sheet) is not none { return }
  hint = hint_for(puzzle, sheet) else return
  @hints_bought = @hints_bought.saturating_add(1)
  @hints.push(PaidHint { hint })
}

pub fn Record.explain_hint(edit self, index: Int) {
  require 0 <= index < @hints.size
  spec explained = PaidHint { hint: (old @hints)[index].hint, is_explained: true }
  claim @hints == (old @hints).with_item_at(index, explained)
  claim identical(self, Record { ..old self, hints: @hints })

  @hints[index].is_explained = true
}

// A star stays, even if hints are bought when the town is played again.
pub fn Record.mark_solved(edit self) {
  claim @was_solved and @has_star == (old @has_star or old @hints_bought == 0)
  claim @hints.is_empty()
  claim identical(self, Record {
    ..old self,
    was_solved: @was_solved,
    has_star: @has_star,
    hints: @hints,
  })

  @was_solved = true
  if @hints_bought == 0 { @has_star = true }
  @hints.clear()
}

// Turns an earlier release's purchase into its hint, unless the town has been solved since.
pub fn Record.upgraded(take self, puzzle: Puzzle) -> Record {
  claim identical(result, Record { ..old self, hints: result.hints, purchase: none })
  claim every paid in old @hints { result.hints.has(paid) }

  bought = @purchase.take() else return self
  count = puzzle.town.bridges.size
  sheet = Record { tolls: bought.tolls }.work(count).sheet
  if @work(count).sheet != puzzle.answer and hint_for(puzzle, sheet) is some(hint) {
    @hints.push(PaidHint { hint, is_explained: bought.is_explained })
  }

  self
}

// A record may have been edited by hand, so whatever doesn't fit the town is left out.
pub fn Record.work(self, bridge_count: Size) -> Work {
  var work = Work(bridge_count)
  for bridge, written in @tolls.first_items(bridge_count) {
    if written is some(toll) and 1 <= toll <= bridge_count { work.write(bridge, toll) }
  }

  for bridge, noted in @notes.first_items(bridge_count) {
    for toll in noted {
      if 1 <= toll <= bridge_count { work.pencil(bridge, toll) }
    }
  }

  work
}
