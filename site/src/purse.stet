// The coins to put on the bridges, and the tools that go with them.
import icons { Icon }
import ./clicks
import ./game
import ./replay
import ./town { island_name }
import ./typing

pub view Purse() {
  <section class="panel" aria-label="Tolls">
    <header>
      <h2 id="prompt">
        {prompt()}
        // A screen reader hears just this part. The key has it heard again after each walk.
        <span aria-live="polite">
          if game.is_trial_walk and replay.is_over {
            <span key={replay.trials_begun}>{whereabouts()}</span>
          }
        </span>
      </h2>
      <small id="count">"{game.sheet.written_count()} of {game.town.last_toll()} placed"</small>
    </header>
    <div class="coins" class.penciling={game.is_penciling} class.few={game.town.last_toll() <= 14}>
      for toll in 1..=game.town.last_toll() { <Coin toll={toll}/> }
    </div>
    <Tools/>
  </section>
}

fn prompt() -> Text {
  if typing.half_typed is some(entry) { return "Another digit, or Enter for {entry.toll}" }
  match game.selection {
    :bridge(bridge) if game.is_penciling => "Notes for {game.town.bridges[bridge].name()}"
    :bridge(bridge) => "Toll for {game.town.bridges[bridge].name()}"
    :coin(toll) => "Pick a bridge for {toll}"
    :peddler => if replay.is_over { "" } else { "Following your tolls…" }
    else => "Pick a bridge, then its toll"
  }
}

fn whereabouts() -> Text {
  crossed = game.stops.size - 1
  island = island_name(game.stops[crossed])
  if crossed == game.town.last_toll() { return "He’s on {island}, but the ledgers don’t balance." }
  "He’s on {island}. Where did he pay {crossed + 1}?"
}

view Coin(toll: Int) {
  is_placed = game.sheet.has(toll)

  <button
    id="coin-{toll}"
    class="plain coin"
    class.placed={is_placed}
    aria-label={if is_placed { "Toll {toll}, placed" } else { "Toll {toll}" }}
    aria-pressed={game.selection == :coin(toll)}
    on.click={clicks.pick(:coin(toll))}
  >
    "{toll}"
  </button>
}

view Tools() {
  <div class="tools">
    <button class="ghost" aria-pressed={game.is_penciling} on.click={game.toggle_pencil()}>
      <Icon name={icons.pencil}/>"Pencil"
    </button>
    <button class="ghost" disabled={not game.can_erase} on.click={game.erase()}>
      <Icon name={icons.eraser}/>"Erase"
    </button>
    <button class="ghost" disabled={not game.history.can_undo()} on.click={game.step_back()}>
      <Icon name={icons.undo_2}/>"Undo"
    </button>
    <button class="ghost" disabled={not game.history.can_redo()} on.click={game.step_forward()}>
      <Icon name={icons.redo_2}/>"Redo"
    </button>
    <button class="ghost" disabled={game.work.is_blank()} on.click={game.start_over()}>
      <Icon name={icons.rotate_ccw}/>"Clear"
    </button>
    <button class="ghost" disabled={not game.can_walk} on.click={replay.walk_it()}>
      <Icon name={icons.footprints}/>"Walk it"
    </button>
  </div>
}
