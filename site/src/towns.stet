// The dialog for choosing a town.
import icons { Icon }
import ./atlas { Place, Rank, all_places, places_of }
import ./game
import ./parchment { Parchment }
import ./progress { Standing }
import ./saves

pub view Towns(on.close) {
  solved = all_places().count(place => saves.progress.record_of(place).was_solved)

  <Parchment heading="The troll’s towns" on.close={on.close()}>
    <p id="tally">
      "{solved} of {all_places().size} solved. A star is for solving one with no hints."
    </p>
    for rank in Rank.all {
      <section>
        <h3>{rank.plural} <small>" {rank.bridge_count} bridges"</small></h3>
        <div class="places">
          for place in places_of(rank) key place.number {
            <TownButton
              place={place}
              on.choose={
                game.open(place)
                on.close()
              }
            />
          }
        </div>
      </section>
    }
  </Parchment>
}

view TownButton(place: Place, on.choose) {
  standing = saves.progress.record_of(place).standing()

  <button
    class="plain place {standing.name}"
    aria-label="{place.rank.title} {place.number}, {place.name()}{describe(standing)}"
    aria-current={if place == game.place { "true" }}
    data-tip={place.name()}
    on.click={on.choose()}
  >
    "{place.number}"
    if standing == :starred { <Icon name={icons.star}/> }
    if standing == :solved { <Icon name={icons.check}/> }
  </button>
}

table describe(standing: Standing) -> Str {
  :untouched => ""
  :begun     => ", begun"
  :solved    => ", solved"
  :starred   => ", solved with no hints"
}
