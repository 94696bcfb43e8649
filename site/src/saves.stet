// Keeps each town's record in the browser, and follows what other tabs save there.
import storage
import ./game
import ./notices
import ./progress { Progress, Record, read_progress }
import ./typing
import ./work { Work }

// Only `:unsent` outlasts a crash. It starts from whatever earlier releases left in `:local`.
live saved_earlier = storage.slot("progress", Progress {}, from_text: read_progress)

live saved = storage.slot(
  "progress",
  @saved_earlier.value,
  from_text: read_progress,
  area: :unsent,
  shows_notice: false,
  on.outside_change: follow_other_tab(),
)

pub live progress = @saved.value
pub live has_unsaved_work = @saved.has_failed

pub live is_unreadable =
  @saved.is_unreadable or (@saved.found is none and @saved_earlier.is_unreadable)

// The open town's record. This is the one to read and to change.
pub live record = @record_as_stored.upgraded(game.puzzle)

// It may be in an earlier release's form, and serves only to tell whether another tab has saved.
live record_as_stored = @progress.record_of(game.place)

pub fn saved_work() -> Work { @record.work(game.place.rank.bridge_count) }

// Opening a town is no move, so there's none to report if another tab has newer work there.
pub fn save_opening() { _ = store(record_with_latest_work()) }

pub fn save_work() { store_move(record_with_latest_work()) }

pub fn change_record(make_change: pure fn(edit Record)) {
  var changed = copy @record
  make_change(edit changed)
  store_move(changed)
}

fn record_with_latest_work() -> Record {
  var changed = copy @record
  changed.tolls = game.sheet.tolls
  changed.notes = game.work.notes
  if game.is_solved { changed.mark_solved() }
  changed
}

fn store_move(changed: Record) {
  if not store(changed) { notices.report_dropped_move() }
}

// Returns false if this tab had missed another's save in the town. It has then followed that tab,
// so any save may change the map and leave nothing picked.
fn store(changed: Record) -> Bool {
  (name, seen) = (game.place.name(), @record_as_stored)
  @saved.change(it => it.update(name, seen, changed))
}

fn follow_other_tab() {
  if saved_work() == game.work { return }
  typing.lose_to_other_tab()
  game.load()
}
