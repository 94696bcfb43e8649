// Tells the player when work has been lost, or would be.
import widgets/toasts { ToastList }
import ./saves

pub view Notices() {
  task report_unreadable_save {
    run while saves.is_unreadable

    warn("Your saved work couldn’t be read. Playing on will replace it.")
  }

  task report_damaged_towns {
    run while not saves.progress.damaged_towns.is_empty()
    restart on saves.progress.damaged_towns

    names = saves.progress.damaged_towns.join(" and ")
    warn("Your saved work in {names} couldn’t be read, so you start afresh there.")
  }

  // A toast could be dismissed.
  if saves.has_unsaved_work {
    <p id="unsaved" role="alert">
      <strong>"Your latest work isn’t saved. Reloading or closing this tab will lose it."</strong>
      " If storage is full, make room, and your next move will save it. If this warning stays "
      "after that, this tab can’t save again, so reload it."
    </p>
  }
  <ToastList class.lifted={saves.has_unsaved_work}/>
}

pub fn report_dropped_move() {
  warn("Another tab had saved newer work, so your last move wasn’t kept.")
}

// It stays until it's dismissed.
fn warn(words: Str) { toasts.show(words, kind: :warning, duration: 0s) }
