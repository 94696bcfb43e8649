import ./booth { Booth }
import ./game
import ./ledger { Ledgers }
import ./map { TownMap }
import ./purse { Purse }

view Page() {
  <div class="page light">
    <header class="masthead"><h1>"The Troll’s Rising Toll"</h1></header>
    <main>
      <div class="river"><TownMap town={game.town}/></div>
      <div class="desk"><Purse/><Booth/><Ledgers/></div>
    </main>
  </div>
}
