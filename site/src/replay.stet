// The state of the peddler's walk. A replay begins by itself whenever a solved town is on the page,
// and a trial walk follows an unsolved town's tolls when the player asks.
import ./game
import ./journey
import ./sight
import ./sound

// In bridges a second.
const trial_pace = 2.0

pub var walked = 0.0
pub var is_playing = false
pub var trials_begun = 0

pub live paid = journey.tolls_paid(game.town, @walked)
pub live is_over = @walked >= @length
live length = F64(game.stops.size - 1)
live is_on_map = game.is_solved or game.is_trial_walk

// His ruin is saved for the solved town.
pub live plight = journey.plight(if game.is_solved { @paid } else { 0 }, game.town.last_toll())

// The island that he's nearest to, if he's on the map.
pub live island: Int? = if @is_on_map { game.stops[@paid] } else { none }

// The tolls that the map shows as paid.
pub live shown_sheet = if @is_on_map { journey.sheet_so_far(game.sheet, @paid) } else { game.sheet }

// The ledgers that the map shows. Only a solved town has any of its blots inked in.
pub live shown_town = if game.is_solved {
  journey.town_so_far(game.town, game.sheet, @paid)
} else {
  game.town
}

task begin {
  restart on game.is_solved, game.is_trial_walk, game.place

  set_out()
}

pub fn walk_it() {
  if not game.start_trial_walk() { return }
  @trials_begun += 1
  set_out()
}

// With less motion, a replay waits to be played, and a trial walk goes straight to its end.
fn set_out() {
  wants_less_motion = Window.matches_media("(prefers-reduced-motion: reduce)")
  @walked = if game.is_trial_walk and wants_less_motion { @length } else { 0.0 }
  @is_playing = @is_on_map and not wants_less_motion
}

task walk {
  run while @is_playing

  var last_frame = await Window.next_frame()
  while not @is_over {
    now = await Window.next_frame()

    // A hidden tab gets no frames, so a long gap counts as a short one.
    seconds = min(now - last_frame, 100.0) / 1000.0
    last_frame = now
    advance(seconds)
  }

  if game.is_solved { sound.sigh() }
  @is_playing = false
}

fn advance(seconds: F64) {
  paid_before = @paid
  pace = if game.is_solved { journey.pace(game.town, @walked) } else { trial_pace }
  @walked = min(@walked + pace * seconds, @length)
  if @paid > paid_before { sound.clink(@paid, game.town.last_toll()) }
}

pub fn play_or_pause() {
  if @is_over { @walked = 0.0 }
  @is_playing = not @is_playing
  if @is_playing and @walked == 0.0 { sight.show_map() }
}

pub fn skip_to(toll: Int) {
  @is_playing = false
  @walked = F64(toll)
}
