// What becomes of a digit that's typed on a bridge, and of the Enter that may follow it. A number
// is written as soon as no further digit could follow. Until then it's half typed.
import ./game { Selection }
import ./notices
import ./work { Entry, Work }

// The move that a half-typed number is waiting to make.
pub var half_typed: Entry? = none

// Whether the last thing that the player did was to type a digit on a bridge. Its number may be
// written before its Enter comes, which mustn't then press what has the focus.
var follows_digit = false

live awaits_enter = @follows_digit or @half_typed is not none

// Picking anything else, or switching the pencil, settles the number first.
tested claim if @half_typed is some(entry) { entry_on_picked_bridge(entry.toll) == entry }

pub fn type_digit(digit: Int) {
  @follows_digit = game.selection is :bridge(_)
  joined = (@half_typed?.toll else 0) * 10 + digit
  if joined <= game.town.last_toll() {
    hold(joined)
  } else if game.is_penciling {
    // Notes come several at a time, so two digits that make no toll are two of them.
    finish()
    hold(digit)
  } else {
    cancel()
  }
}

fn hold(number: Int) {
  @half_typed = entry_on_picked_bridge(number)
  if number * 10 > game.town.last_toll() { finish() }
}

// A coin is a whole number for the picked bridge. It replaces a half-typed toll, but joins a
// half-typed note.
pub fn take_coin(toll: Int) {
  if game.is_penciling and @half_typed?.toll != toll { finish() }
  @half_typed = entry_on_picked_bridge(toll)
  finish()
}

// Writing a note may have brought in another tab's newer work, which leaves nothing picked. The
// digit or the coin that ended the note then has nowhere to go.
fn entry_on_picked_bridge(number: Int) -> Entry? {
  :bridge(bridge) = game.selection else return none
  if 1 <= number <= game.town.last_toll() { game.entry_for(bridge, number) } else { none }
}

// The number is written when the player moves on: to another spot or town, the pencil, Clear, the
// troll or a trial walk.
pub fn finish() {
  if @half_typed.take() is some(entry) { game.put(entry) }
}

// A page that's been hidden may be closed without another word.
task finish_on_leaving {
  loop {
    await Window.wait_for(["visibilitychange", "pagehide"])
    finish()
  }
}

pub fn work_once_finished() -> Work {
  var finished = copy game.work
  if @half_typed is some(entry) { finished.put(entry) }
  finished
}

// Escape, Erase, Undo and Redo cancel it. Returns whether there was a number to cancel.
pub fn cancel() -> ignorable Bool { @half_typed.take() is not none }

// It's lost if another tab changes the map, and the player is told.
pub fn lose_to_other_tab() {
  if cancel() { notices.report_dropped_move() }
}

// Enter finishes a number that's just been typed, and does nothing else. Returns whether it did.
pub fn hear_key(event: KeyEvent) -> Bool {
  is_finishing = event.key == "Enter" and @awaits_enter
  if event.key is not "Shift" | "Control" | "Alt" | "Meta" { @follows_digit = false }
  if is_finishing {
    finish()
    event.prevent_default()
  }

  is_finishing
}

// Any other Enter presses what has the focus. The browser does that for a button, and this does it
// for a bridge or an island, which hears the key just before `hear_key` does.
pub fn press_enter_on(spot: Selection) {
  if not @awaits_enter { game.pick(spot) }
}

pub fn hear_click() { @follows_digit = false }
