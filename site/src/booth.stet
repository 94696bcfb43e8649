// The troll, and whatever he has to say about the game.
import ./game
import ./remarks
import ./troll { Mood, Troll }

pub view Booth() {
  <section class="panel" aria-label="The troll">
    <Speech mood={mood()} lines={lines()}/>
  </section>
}

pub view Speech(mood: Mood, lines: [Text]) {
  <div>
    <div class="portrait"><Troll mood={mood}/></div>
    <div id="speech" role="status">
      for index, line in lines key index { <p>{line}</p> }
    </div>
  </div>
}

fn mood() -> Mood {
  if game.is_solved { return :gleeful }
  if game.faults.is_empty() { :bored } else { :cross }
}

fn lines() -> List<Text> {
  if game.is_solved { return ["The ledger balances!"] }
  if game.faults.first() is some(fault) { return [remarks.complaint(game.town, game.sheet, fault)] }
  if game.sheet.written_count() == 0 { return remarks.greeting(game.town) }
  [remarks.small_talk(game.town, game.sheet)]
}
