import ./atlas { Place }
import ./map { TownMap }

view Page() {
  live puzzle = Place {}.puzzle()

  <div class="page light">
    <header class="masthead"><h1>"The Troll’s Rising Toll"</h1></header>
    <main>
      <div class="river"><TownMap town={@puzzle.town}/></div>
    </main>
  </div>
}
