import site
import widgets/tooltips { Tooltips }
import ./booth { Booth }
import ./game
import ./keys
import ./ledger { Ledgers }
import ./map { TownMap }
import ./masthead { Masthead }
import ./purse { Purse }

const config = site.Config { base: "./" }

view Page() {
  <div class="page light" on.keydown={keys.press(event)}>
    <Masthead/>
    <main>
      <div class="river"><TownMap town={game.town}/></div>
      <div class="desk"><Purse/><Booth/><Ledgers/></div>
    </main>
    <Tooltips/>
  </div>
}
