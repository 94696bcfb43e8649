// The state of the game, and all that the player can do to it.
import extra/undo
import ./atlas { Place }
import ./audit
import ./rules { solved_walk }
import ./sheet { Sheet }

pub type Selection = nothing | bridge(Int) | island(Int) | coin(Int)

pub var place = Place {}
pub var sheet = Sheet(Place {}.rank.bridge_count)
pub var selection = Selection.nothing
pub var history = undo.History<Sheet>.new()

pub live puzzle = @place.puzzle()
pub live town = @puzzle.town
pub live is_solved = solved_walk(@town, @sheet) is not none
pub live faults = audit.faults(@town, @sheet)
pub live can_erase = @selection is :bridge(bridge) and @sheet.tolls[bridge] is not none

// A bridge and a coin can be picked in either order, and the second writes the toll.
pub fn pick(picked: Selection) {
  match (@selection, picked) {
    (:bridge(bridge), :coin(toll)) | (:coin(toll), :bridge(bridge)) => {
      change(it => it.write(bridge, toll))
      @selection = :nothing
    }
    (:coin(held), :coin(toll)) if held == toll => @selection = :nothing
    else => @selection = picked
  }
}

pub fn erase() {
  if @selection is :bridge(bridge) { change(it => it.erase(bridge)) }
}

pub fn start_over() {
  @selection = :nothing
  change(it => it = Sheet(it.tolls.size))
}

pub fn step_back() { @history.undo(edit @sheet) }

pub fn step_forward() { @history.redo(edit @sheet) }

fn change(make_change: pure fn(edit Sheet)) { @history.change(edit @sheet, make_change) }
