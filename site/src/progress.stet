// What's kept in the browser from one visit to the next.
import json { Json }
import ./atlas { Place, all_places }
import ./sheet { Sheet }
import ./work { Work }

// A hint is only good for the tolls that it was bought for, and is worked out from them.
pub data Purchase { tolls: List<Int?>, is_explained: Bool = false }
pub Purchase is Json

pub data Record {
  tolls: List<Int?> = [],
  notes: List<List<Int>> = [],
  hints_bought: u16 = 0,
  purchase: Purchase? = none,
  was_solved: Bool = false,
  has_star: Bool = false,
}

pub Record is Json

// Towns are known by their names.
pub data Progress { towns: Map<Text, Record> = Map(), last_town: Text = "" }
pub Progress is Json

pub fn Progress.record_of(self, place: Place) -> Record { @towns.get(place.name()) else Record {} }

// Saves a change to the record that a tab had `seen`, unless another tab has changed it since.
pub fn Progress.update(edit self, name: Text, seen: Record, changed: Record) {
  spec is_current = ((old @towns).get(name) else Record {}) == seen
  claim if is_current { @towns.get(name) == changed } else { @towns == old @towns }
  claim every other, record in old @towns {
    if other != name { @towns.get(other) == record }
  }

  @last_town = name
  if (@towns.get(name) else Record {}) == seen { @towns[name] = changed }
}

// The next town that's unsolved, going round the atlas, or simply the next if they're all solved.
pub fn Progress.next_after(self, place: Place) -> Place {
  var places = all_places()
  places.rotate_left(place.position() + 1)
  places.first_where(other => not @record_of(other).was_solved) else places[0]
}

pub type Standing = untouched | begun | solved | starred

pub fn Record.standing(self) -> Standing {
  if @has_star { return :starred }
  if @was_solved { return :solved }
  if @tolls.all(toll => toll is none) and @notes.flatten().is_empty() { :untouched } else { :begun }
}

pub fn Record.buy_hint(edit self, sheet: Sheet) {
  claim Int(@hints_bought) == min(Int(old @hints_bought) + 1, Int(u16.max_value()))
  claim @purchase is some(bought) and bought.tolls == sheet.tolls and not bought.is_explained
  claim identical(self, Record { ..old self, hints_bought: @hints_bought, purchase: @purchase })

  @hints_bought = @hints_bought.saturating_add(1)
  @purchase = Purchase { tolls: sheet.tolls }
}

pub fn Record.explain_hint(edit self) {
  if edit @purchase is some(bought) { bought.is_explained = true }
}

// A star stays, even if hints are bought when the town is played again.
pub fn Record.mark_solved(edit self) {
  claim @was_solved and @has_star == (old @has_star or old @hints_bought == 0)
  claim identical(self, Record { ..old self, was_solved: @was_solved, has_star: @has_star })

  @was_solved = true
  if @hints_bought == 0 { @has_star = true }
}

// A record may have been edited by hand, so whatever doesn't fit the town is left out.
pub fn Record.work(self, bridge_count: Size) -> Work {
  var work = Work(bridge_count)
  for bridge, written in @tolls.first_items(bridge_count) {
    if written is some(toll) and 1 <= toll <= bridge_count { work.write(bridge, toll) }
  }

  for bridge, noted in @notes.first_items(bridge_count) {
    for toll in noted {
      if 1 <= toll <= bridge_count { work.pencil(bridge, toll) }
    }
  }

  work
}
