// The open town, the player's work on it, and the moves that change it.
import router
import extra/undo
import ./atlas { Place, place_named }
import ./audit
import ./rules { route, solved_walk }
import ./saves
import ./sound
import ./work { Work }

// A trial walk lasts while the peddler is the selection, so picking anything else ends it.
pub type Selection = nothing | bridge(Int) | island(Int) | coin(Int) | peddler

pub var place = first_place()
pub live puzzle = @place.puzzle()
pub live town = @puzzle.town

// This is only a signal to sight.stet, which shows the map even if the same town is opened again.
pub var towns_opened = 0

pub var work = saves.saved_work()
pub var selection = Selection.nothing
pub var history = undo.History<Work>.new()
pub var is_penciling = false

// A digit that's been typed on the picked bridge, and may be the first of two.
pub var typed: Int? = none

pub live sheet = @work.sheet
pub live is_solved = solved_walk(@town, @sheet) is not none
pub live stops = route(@town, @sheet)
pub live faults = audit.faults(@town, @sheet)
pub live marked_bridges = audit.marked_bridges(@town, @sheet)

pub live can_erase = @selection is :bridge(bridge)
  and (@sheet.tolls[bridge] is not none or not @work.notes[bridge].is_empty())

pub live is_trial_walk = @selection == :peddler
pub live can_walk = not @is_solved and route(@town, work_once_typed().sheet).size > 1

// The proofs are about one sheet of one town, so this sheet has to fit this town.
tested claim @sheet.tolls.size == @town.bridges.size

// Nothing stays picked on a solved town, where it could spoil the replay.
tested claim if @is_solved { @selection == :nothing and @typed is none }

// A trial walk always has a bridge to cross.
tested claim if @is_trial_walk { @stops.size > 1 and @typed is none }

fn first_place() -> Place {
  place_named(router.query("town") else "") else place_named(saves.progress.last_town) else Place {}
}

pub fn open(chosen: Place) {
  finish_typing()
  if chosen != @place {
    @place = chosen
    load()
  }

  @towns_opened += 1
  saves.save_opening()
  router.replace("?town={chosen.name().lower_ascii()}")
}

// A bridge and a coin can be picked in either order, and the second writes the toll.
pub fn pick(picked: Selection) {
  match (@selection, picked) {
    (:bridge(bridge), :coin(toll)) | (:coin(toll), :bridge(bridge)) => {
      // A coin replaces a half-typed toll, but joins a half-typed note. Writing that may bring in
      // another tab's newer work, which leaves nothing picked.
      if @is_penciling and @typed != toll { finish_typing() }
      if @selection == :nothing { return }
      put(bridge, toll)

      // Notes usually come several at a time, so the first pick stays for the next one.
      if not @is_penciling { @selection = :nothing }
    }
    (:coin(held), :coin(toll)) if held == toll => @selection = :nothing
    else => select(picked)
  }
}

pub fn select(picked: Selection) {
  finish_typing()
  if not @is_solved { @selection = picked }
}

pub fn let_go() {
  @typed = none
  @selection = :nothing
}

// The toll is written as soon as no further digit could follow.
pub fn type_digit(digit: Int) {
  // Notes come several at a time, so two digits that make no toll are two of them.
  if @is_penciling and (@typed else 0) * 10 + digit > @town.last_toll() { finish_typing() }
  if @selection is not :bridge(_) { return }
  number = (@typed else 0) * 10 + digit
  @typed = if 1 <= number <= @town.last_toll() { number } else { none }
  if number * 10 > @town.last_toll() { finish_typing() }
}

pub fn finish_typing() {
  if @typed is some(toll) and @selection is :bridge(bridge) { put(bridge, toll) }
}

// The work as `finish_typing` would leave it.
fn work_once_typed() -> Work {
  var finished = copy @work
  if @typed is some(toll) and @selection is :bridge(bridge) {
    if @is_penciling { finished.pencil(bridge, toll) } else { finished.write(bridge, toll) }
  }

  finished
}

// A page that's been hidden may be closed without another word.
task finish_typing_on_leaving {
  loop {
    await Window.wait_for(["visibilitychange", "pagehide"])
    finish_typing()
  }
}

fn put(bridge: Int, toll: Int) {
  @typed = none
  if @is_penciling {
    change(it => it.pencil(bridge, toll))
  } else {
    change(it => it.write(bridge, toll))
    sound.clink(toll, @town.last_toll())
  }
}

pub fn toggle_pencil() {
  finish_typing()
  @is_penciling = not @is_penciling
}

pub fn erase() {
  if @typed.take() is not none { return }
  if @selection is :bridge(bridge) { change(it => it.erase(bridge)) }
}

pub fn start_over() {
  finish_typing()
  let_go()
  change(it => it = Work(it.notes.size))
}

// Returns whether he sets out.
pub fn start_trial_walk() -> Bool {
  if not @can_walk { return false }

  // Writing a half-typed toll may solve the town, or bring in another tab's newer work.
  finish_typing()
  if @can_walk { @selection = :peddler }
  @is_trial_walk
}

pub fn step_back() {
  if @typed.take() is not none { return }
  if @history.undo(edit @work) { after_change() }
}

pub fn step_forward() {
  if not @history.redo(edit @work) { return }
  @typed = none
  after_change()
}

// Makes a move, which is saved and can be undone.
pub fn change(make_change: pure fn(edit Work)) {
  @history.change(edit @work, make_change)
  after_change()
}

fn after_change() {
  if @is_solved or @is_trial_walk { let_go() }
  saves.save_work()
}

// Takes up the town's saved work. The history goes, or Undo would erase what another tab did.
pub fn load() {
  @work = saves.saved_work()
  @history.clear()
  let_go()
}
