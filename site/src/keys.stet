// Playing by the keyboard.
import widgets/shortcuts { Command }
import ./focus
import ./game { Selection }
import ./layout { Point, bridge_center, island_center }
import ./replay
import ./sales
import ./typing

pub type Action = erase | pencil | hint | walk | undo | redo | let_go

pub const commands: List<Command<Action>> = [
  Command { id: :erase, label: "Erase the bridge", keys: "backspace" },
  Command { id: :pencil, label: "Pencil on or off", keys: "p" },
  Command { id: :hint, label: "Ask the troll", keys: "h" },
  Command { id: :walk, label: "Walk it", keys: "w" },
  Command { id: :undo, label: "Undo", keys: "mod+z" },
  Command { id: :redo, label: "Redo", keys: "mod+shift+z" },
  Command { id: :let_go, label: "Pick nothing", keys: "escape" },
]

var listener = shortcuts.Listener()

pub fn press(event: KeyEvent) {
  if typing.hear_key(event) or game.is_solved { return }
  if @listener.press(event, commands) is some(chosen) {
    // A key that's held down would otherwise run up a debt in hints.
    if not event.repeat or chosen is :undo | :redo { run(chosen) }
    return
  }

  if event.ctrl or event.meta or event.alt { return }

  if event.key.to_int() is some(digit) {
    typing.type_digit(digit)
  } else if event.key == "Delete" {
    game.erase()
  } else if direction_of(event.key) is some(direction) {
    move(direction)
  } else {
    if event.key == "Tab" { focus.leave_spot() }
    return
  }

  event.prevent_default()
}

fn run(chosen: Action) {
  match chosen {
    :erase => game.erase()
    :pencil => game.toggle_pencil()
    :hint => sales.ask_troll()
    :walk => replay.walk_it()
    :undo => game.step_back()
    :redo => game.step_forward()
    :let_go => game.let_go()
  }
}

table direction_of(key: Str) -> Point? {
  "ArrowLeft"  => Point { x: -1.0, y: 0.0 }
  "ArrowRight" => Point { x: 1.0, y: 0.0 }
  "ArrowUp"    => Point { x: 0.0, y: -1.0 }
  "ArrowDown"  => Point { x: 0.0, y: 1.0 }
  else         => none
}

data Spot { id: Text, target: Selection, center: Point }

fn spots() -> List<Spot> {
  islands = List.filled_by(game.town.island_count(), island => {
    Spot {
      id: "island-{island}",
      target: :island(island),
      center: island_center(game.town, island),
    }
  })

  bridges = List.filled_by(game.town.bridges.size, bridge => {
    Spot {
      id: "bridge-{bridge}",
      target: :bridge(bridge),
      center: bridge_center(game.town, bridge),
    }
  })

  islands + bridges
}

// Goes to the nearest island or bridge in a straight line. With neither picked, it goes to the
// start.
fn move(direction: Point) {
  all = spots()
  from =
    all.first_where(spot => spot.target == game.selection) else return go_to(all[game.town.start])
  ahead = all.filter(spot => from.center.faces(spot.center, direction))
  if ahead.min_by(spot => from.center.distance_to(spot.center)) is some(next) { go_to(next) }
}

fn go_to(spot: Spot) {
  game.select(spot.target)
  Window.focus(spot.id)
}
