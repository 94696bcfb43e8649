// The panels that take the purse's place once a town is solved.
import icons { Icon }
import ./booth { Speech }
import ./game
import ./peddler { Peddler }
import ./remarks
import ./replay
import ./sales
import ./saves
import ./town { rising_total }

pub view Finale() {
  <section class="panel" aria-label="The peddler’s walk">
    <h2>"The ledger balances!"</h2>
    <CloseUp/>
    <Controls/>
    <Figures/>
  </section>
  <section class="panel" aria-label="The troll">
    <Speech mood={:gleeful} lines={remarks.farewell(game.town, sales.hints_bought)}/>
    <div class="row">
      <button class="primary" on.click={game.open(saves.progress.next_after(game.place))}>
        "Next town"<Icon name={icons.arrow_right}/>
      </button>
      <button class="ghost" on.click={game.start_over()}>"Solve it again"</button>
    </div>
  </section>
}

view CloseUp() {
  <figure class="close-up">
    <figcaption id="lament">"“{replay.plight.lament(game.place.position())}”"</figcaption>
    <svg viewBox="0 0 350 150" aria-hidden="true">
      <path class="deck" d="M0 143H350"/>
      <path class="gaps" d="M0 143H350"/>
      <g transform="translate(58 137) scale(1.35)">
        <Peddler plight={replay.plight} is_walking={replay.is_playing}/>
      </g>
      for toll in 1..=replay.paid { <Stack toll={toll} last_toll={game.town.last_toll()}/> }
    </svg>
  </figure>
}

// Each toll is a stack of that many coins, so together they make a staircase. The coins are the
// dashes of a thick line.
view Stack(toll: Int, last_toll: Int) {
  width = 224.0 / F64(last_toll)
  thickness = min(120.0 / F64(last_toll), 11.0)
  line = "M{112.0 + (F64(toll) - 0.5) * width} 136v-{(F64(toll) * thickness).to_fixed(1)}"

  <g class="pile" stroke-width={width * 0.86}>
    <path class="edges" d={line}/>
    <path class="gold" d={line} stroke-dasharray="0 {thickness * 0.22} {thickness * 0.78} 0"/>
  </g>
}

view Controls() {
  label = if replay.is_playing { "Pause" } else if replay.is_over { "Replay" } else { "Play" }
  picture = if replay.is_playing {
    icons.pause
  } else if replay.is_over {
    icons.rotate_ccw
  } else {
    icons.play
  }

  <div class="controls">
    <button id="play" class="icon" aria-label={label} on.click={replay.play_or_pause()}>
      <Icon name={picture}/>
    </button>
    <input
      type="range"
      aria-label="Bridges crossed"
      min="0"
      max={game.town.last_toll()}
      value={replay.paid}
      on.input={replay.skip_to(value)}
    />
  </div>
}

view Figures() {
  spent = rising_total(replay.paid)

  <dl class="figures">
    <div><dt>"Latest toll"</dt><dd>"{replay.paid}"</dd></div>
    <div><dt>"Paid so far"</dt><dd>"{spent}"</dd></div>
    <div><dt>"Left in his purse"</dt><dd>"{rising_total(game.town.last_toll()) - spent}"</dd></div>
  </dl>
}
