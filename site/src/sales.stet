// The troll's sales: what's been bought in the open town, which hint shows, and asking for more.
import ./game
import ./hints { Hint, last_to_apply }
import ./saves

pub live hints_bought = Int(saves.record.hints_bought)
pub live has_star = saves.record.has_star

live hint_index = saves.record.hint_on_show(game.puzzle, game.sheet)
live paid_hint = @hint_index.map(index => saves.record.hints[index])
pub live hint: Hint? = @paid_hint?.hint
pub live is_hint_explained = @paid_hint?.is_explained == true

// The proofs are about one sheet of one town, so the hint on show has to be right for this one.
tested claim if @hint is some(shown) { last_to_apply(game.puzzle, game.sheet, [shown]) == 0 }

// The first press buys a nudge, the second has it explained, and the third acts on it.
pub fn ask_troll() {
  // Letting go writes a half-typed toll, which may change what the troll was offering.
  offered = (@paid_hint, @hints_bought)
  game.select(:nothing)
  if (@paid_hint, @hints_bought) != offered or game.is_solved { return }

  (asked, written) = (game.puzzle, game.sheet)
  index = @hint_index else return saves.change_record(it => it.buy_hint(asked, written))
  if not @is_hint_explained { return saves.change_record(it => it.explain_hint(index)) }
  match saves.record.hints[index].hint {
    :mistake(bridge, _) => game.change(it => it.erase(bridge))
    :step(step) => game.change(it => it.write(step.bridge, step.toll))
  }
}
