// What the troll says without being asked.
import ./faults { Fault }
import ./rules { blank_bridges, takings }
import ./sheet { Sheet }
import ./town { Town, island_name, rising_total }
import ./wording { coins }

pub fn greeting(town: Town) -> List<Text> {
  start = island_name(town.start)
  route = if town.start == town.finish {
    "from {start} and back again"
  } else {
    "from {start} to {island_name(town.finish)}"
  }

  blots = if town.totals.has(none) {
    " Rain has smudged some of those numbers into blots, so there you’ve only the walk to go by."
  } else {
    ""
  }

  [
    "A peddler walked {route}, crossing each of my bridges once. He paid 1 coin at the first, 2 at the next, and so on up to {town.last_toll()}.",
    "Each island’s number is the sum of the tolls on its bridges.{blots} What did he pay where?",
  ]
}

pub fn small_talk(town: Town, sheet: Sheet) -> Text {
  blanks = town.last_toll() - sheet.written_count()
  if blanks <= 3 {
    return "Just {blanks.with_noun("bridge", "bridges")} to go. I can nearly hear him sobbing."
  }

  "In by one toll, out by the next, so an island’s tolls come in pairs. Only 1 at the start and {town.last_toll()} at the finish stand alone."
}

pub fn complaint(town: Town, sheet: Sheet, fault: Fault) -> Text {
  match fault {
    :wrong_start => "He set out from {island_name(town.start)}, so toll 1 goes on a bridge there."
    :wrong_finish => "He ended up on {island_name(town.finish)}, so toll {town.last_toll()} goes on a bridge there."
    :gap(toll) =>
      "Tolls {toll} and {toll + 1} don’t meet at an island. Did he swim? I charge for that too."
    :turns_back(toll) =>
      "You have him stepping on and off toll {toll}’s bridge at the same end. He went right across."
    :wrong_total(island) => {
      total = town.totals[island] else panic("a smudged ledger is never wrong")
      blanks = blank_bridges(town, sheet, island).size
      ending = if blanks > 0 {
        ", with {blanks.with_noun("bridge", "bridges")} still blank"
      } else {
        ""
      }

      "{island_name(island)} took {total}, but your tolls there come to {takings(town, sheet, island)}{ending}."
    }
  }
}

pub fn farewell(town: Town, hints_bought: Int) -> List<Text> {
  bill = if hints_bought == 0 {
    "And you bought no hints. Have a star, you miser."
  } else {
    "And you owe me {coins(rising_total(hints_bought))} for {hints_bought.with_noun("hint", "hints")}."
  }

  ["That’s just how it went. {coins(rising_total(town.last_toll()))} in one afternoon!", bill]
}
