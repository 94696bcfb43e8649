// The bar along the top of the page.
import icons { Icon }
import ./game
import ./help { Help }
import ./sound
import ./towns { Towns }

pub view Masthead() {
  var is_choosing = false
  var shows_help = false

  <header class="masthead">
    <hgroup>
      <h1>"The Troll’s Rising Toll"</h1>
      <p id="place">"{game.place.name()} · {game.place.rank.title} {game.place.number}"</p>
    </hgroup>
    <button aria-label="How to play" on.click={@shows_help = true}>
      <Icon name={icons.scroll_text}/><span class="wide-only">"How to play"</span>
    </button>
    <button aria-label="Towns" on.click={@is_choosing = true}>
      <Icon name={icons.map}/><span class="wide-only">"Towns"</span>
    </button>
    <button
      class="icon"
      aria-label="Sound"
      data-tip="Sound"
      aria-pressed={sound.is_on}
      on.click={sound.toggle()}
    >
      <Icon name={if sound.is_on { icons.volume_2 } else { icons.volume_x }}/>
    </button>
  </header>
  if @shows_help { <Help on.close={@shows_help = false}/> }
  if @is_choosing { <Towns on.close={@is_choosing = false}/> }
}
