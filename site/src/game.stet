// The open town, the player's work on it, and the moves that change it.
import router
import extra/undo
import ./atlas { Place, place_named }
import ./audit
import ./rules { route, solved_walk }
import ./saves
import ./sound
import ./typing
import ./work { Entry, Work }

// A trial walk lasts while the peddler is the selection, so picking anything else ends it.
pub type Selection = nothing | bridge(Int) | island(Int) | coin(Int) | peddler

pub var place = first_place()
pub live puzzle = @place.puzzle()
pub live town = @puzzle.town

// This is only a signal to sight.stet, which shows the map even if the same town is opened again.
pub var towns_opened = 0

pub var work = saves.saved_work()
pub var selection = Selection.nothing
pub var history = undo.History<Work>.new()
pub var is_penciling = false

pub live sheet = @work.sheet
pub live is_solved = solved_walk(@town, @sheet) is not none
pub live stops = route(@town, @sheet)
pub live faults = audit.faults(@town, @sheet)
pub live marked_bridges = audit.marked_bridges(@town, @sheet)

pub live can_erase = @selection is :bridge(bridge)
  and (@sheet.tolls[bridge] is not none or not @work.notes[bridge].is_empty())

pub live is_trial_walk = @selection == :peddler
pub live can_walk = not @is_solved and route(@town, typing.work_once_finished().sheet).size > 1

// The proofs are about one sheet of one town, so this sheet has to fit this town.
tested claim @sheet.tolls.size == @town.bridges.size

// Nothing stays picked on a solved town, where it could spoil the replay.
tested claim if @is_solved { @selection == :nothing and typing.half_typed is none }

// A trial walk always has a bridge to cross.
tested claim if @is_trial_walk { @stops.size > 1 and typing.half_typed is none }

fn first_place() -> Place {
  place_named(router.query("town") else "") else place_named(saves.progress.last_town) else Place {}
}

pub fn open(chosen: Place) {
  typing.finish()
  if chosen != @place {
    @place = chosen
    load()
  }

  @towns_opened += 1
  saves.save_opening()
  router.replace("?town={chosen.name().lower_ascii()}")
}

// A bridge and a coin can be picked in either order, and the second writes the toll.
pub fn pick(picked: Selection) {
  match (@selection, picked) {
    (:bridge(_), :coin(toll)) => typing.take_coin(toll)
    (:coin(toll), :bridge(bridge)) => put(entry_for(bridge, toll))
    (:coin(held), :coin(toll)) if held == toll => return let_go()
    else => return select(picked)
  }

  // Notes usually come several at a time, so the first pick stays for the next one.
  if not @is_penciling { @selection = :nothing }
}

pub fn select(picked: Selection) {
  typing.finish()
  if not @is_solved { @selection = picked }
}

pub fn let_go() {
  typing.cancel()
  @selection = :nothing
}

pub fn entry_for(bridge: Int, toll: Int) -> Entry { Entry { bridge, toll, is_note: @is_penciling } }

pub fn put(entry: Entry) {
  change(it => it.put(entry))
  if not entry.is_note { sound.clink(entry.toll, @town.last_toll()) }
}

pub fn toggle_pencil() {
  typing.finish()
  @is_penciling = not @is_penciling
}

pub fn erase() {
  if typing.cancel() { return }
  if @selection is :bridge(bridge) { change(it => it.erase(bridge)) }
}

pub fn start_over() {
  typing.finish()
  let_go()
  change(it => it = Work(it.notes.size))
}

// Returns whether he sets out.
pub fn start_trial_walk() -> Bool {
  if not @can_walk { return false }

  // Writing a half-typed toll may solve the town, or bring in another tab's newer work.
  typing.finish()
  if @can_walk { @selection = :peddler }
  @is_trial_walk
}

pub fn step_back() {
  if typing.cancel() { return }
  if @history.undo(edit @work) { after_change() }
}

pub fn step_forward() {
  if not @history.redo(edit @work) { return }
  typing.cancel()
  after_change()
}

// Makes a move, which is saved and can be undone.
pub fn change(make_change: pure fn(edit Work)) {
  @history.change(edit @work, make_change)
  after_change()
}

fn after_change() {
  if @is_solved or @is_trial_walk { let_go() }
  saves.save_work()
}

// Takes up the town's saved work. The history goes, or Undo would erase what another tab did.
pub fn load() {
  @work = saves.saved_work()
  @history.clear()
  let_go()
}
