import site
import widgets/tooltips { Tooltips }
import ./booth { Booth }
import ./finale { Finale }
import ./focus
import ./game
import ./keys
import ./ledger { Ledgers }
import ./map { TownMap }
import ./masthead { Masthead }
import ./notices { Notices }
import ./purse { Purse }
import ./replay

const config = site.Config { base: "./" }

view Page() {
  <div
    class="page light"
    class.raining={replay.is_playing and replay.plight.has_reached(:hatless)}
    style.--gloom={replay.plight.gloom()}
    on.keydown={keys.press(event)}
  >
    <Masthead/>
    <main>
      <div class="river"><TownMap town={game.town}/></div>
      <div class="desk" on.focusin={focus.leave_spot()}>
        if game.is_solved {
          <Finale/>
        } else {
          <Purse/>
          <Booth/>
          <Ledgers/>
        }
      </div>
    </main>
    <Notices/>
    <Tooltips/>
  </div>
}
