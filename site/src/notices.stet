// Tells the player when work has been lost.
import widgets/toasts { ToastList }
import ./game

pub view Notices() {
  task report_unreadable_save {
    run while game.is_save_unreadable

    warn("Your saved work couldn’t be read. Playing on will replace it.")
  }

  task report_damaged_towns {
    run while not game.progress.damaged_towns.is_empty()
    restart on game.progress.damaged_towns

    names = game.progress.damaged_towns.join(" and ")
    warn("Your saved work in {names} couldn’t be read, so you start afresh there.")
  }

  <ToastList/>
}

// It stays until it's dismissed.
fn warn(words: Str) { toasts.show(words, kind: :warning, duration: 0s) }
