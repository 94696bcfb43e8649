// The troll, and whatever he has to say about the game.
import ./clicks
import ./game
import ./remarks
import ./sales
import ./town { rising_total }
import ./troll { Mood, Troll }
import ./wording { coins }

pub view Booth() {
  <section class="panel" aria-label="The troll">
    <Speech mood={mood()} lines={lines()}/>
    <footer>
      <button id="ask" class="primary" on.click={clicks.ask_troll(event)}>{offer()}</button>
      if sales.hints_bought > 0 {
        <small id="debt">"You owe {coins(rising_total(sales.hints_bought))}"</small>
      } else if not sales.has_star {
        <small id="stake">"A hint costs this town’s star."</small>
      }
    </footer>
  </section>
}

fn offer() -> Text {
  match sales.hint {
    none => "Buy a hint for {coins(sales.hints_bought + 1)}"
    some(_) if not sales.is_hint_explained => "Tell me more"
    some(:mistake(_, _)) => "Rub it out"
    some(:step(_)) => "Write it in"
  }
}

pub view Speech(mood: Mood, lines: [Text]) {
  <div>
    <div class="portrait"><Troll mood={mood}/></div>
    <div id="speech" role="status">
      for index, line in lines key index { <p>{line}</p> }
    </div>
  </div>
}

fn mood() -> Mood {
  if sales.hint is not none { return :sly }
  if game.faults.is_empty() { :bored } else { :cross }
}

fn lines() -> List<Text> {
  if sales.hint is some(hint) {
    if sales.is_hint_explained { return hint.explanation(game.town, game.sheet) }
    return [hint.nudge(game.town)]
  }

  if game.faults.first() is some(fault) { return [remarks.complaint(game.town, game.sheet, fault)] }
  if game.sheet.written_count() == 0 { return remarks.greeting(game.town) }
  [remarks.small_talk(game.town, game.sheet)]
}
