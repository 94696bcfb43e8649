// Moving the focus to a bridge or an island picks it. But another window or a notice only borrows
// the focus, and giving it back isn't a move.
import ./game { Selection }

// The bridge or island where the player has left the focus.
var focused_spot: Selection? = none

// A coin that's in hand stays there, so that Tab can carry it to a bridge.
pub fn arrive_at(spot: Selection) {
  if @focused_spot != spot and game.selection is not :coin(_) { game.select(spot) }
  @focused_spot = spot
}

// The player has moved the focus on, by Tab or to the desk, so coming back will pick the spot
// again.
pub fn leave_spot() { @focused_spot = none }
