// A puzzle is a town that has exactly one answer, which can be found without guessing.
import ./deduce { work_out }
import ./reasons { is_stuck }
import ./rules { agrees, is_answer, solved_walk }
import ./sheet { Sheet }
import ./town { Town, has_no_twins }

pub type Puzzle {
  pub readonly town: Town,
  pub readonly answer: Sheet,
  pub readonly stops: List<Int>,
}
  claim is_answer(@town, @answer, @stops)
  claim every other: Sheet {
    every walk: List<Int> {
      if is_answer(@town, other, walk) { other == @answer }
    }
  }
  // Whichever right tolls a player has, another follows from them.
  claim every sheet: Sheet {
    if agrees(sheet, @answer) and is_stuck(@town, sheet) { sheet == @answer }
  }
  // The marks and the arrows rely on two bridges meeting at just one island.
  claim has_no_twins(@town)

pub fn Puzzle.from_town(town: Town) -> Puzzle? {
  // Twins could swap their tolls, so this loses no town that has just one answer.
  if town.has_twins() { return none }
  answer = work_out(town)
  stops = try solved_walk(town, answer)
  Puzzle { town, answer, stops }
}
