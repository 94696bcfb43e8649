// A puzzle is a town that has exactly one answer, which can be found without guessing.
import ./deduce { work_out }
import ./reasons { is_stuck }
import ./rules { agrees, is_answer, solved_walk }
import ./sheet { Sheet }
import ./town { Town }

pub type Puzzle {
  pub readonly town: Town,
  pub readonly answer: Sheet,
  pub readonly stops: List<Int>,
}
  claim is_answer(@town, @answer, @stops)
  claim every other: Sheet {
    every walk: List<Int> {
      if is_answer(@town, other, walk) { other == @answer }
    }
  }
  // Whichever right tolls a player has, another follows from them.
  claim every sheet: Sheet {
    if agrees(sheet, @answer) and is_stuck(@town, sheet) { sheet == @answer }
  }

pub fn Puzzle.from_town(town: Town) -> Puzzle? {
  answer = work_out(town)
  stops = try solved_walk(town, answer)
  Puzzle { town, answer, stops }
}
