// The state of the replay, which begins by itself whenever a solved town is on the page.
import ./game
import ./journey
import ./sound

pub var walked = 0.0
pub var is_playing = false

pub live paid = journey.tolls_paid(game.town, @walked)
pub live plight = journey.plight(@paid, game.town.last_toll())
pub live is_over = @walked >= @length
live length = F64(game.town.last_toll())

// The island that he's nearest to, if he's on the map.
pub live island: Int? = if game.is_solved { game.stops[@paid] } else { none }

// The tolls that the map shows as paid.
pub live shown_sheet = if game.is_solved {
  journey.sheet_so_far(game.sheet, @paid)
} else {
  game.sheet
}

// The ledgers that the map shows. Only a solved town has any of its blots inked in.
pub live shown_town = if game.is_solved {
  journey.town_so_far(game.town, game.sheet, @paid)
} else {
  game.town
}

task begin {
  restart on game.is_solved, game.place

  @walked = 0.0
  @is_playing = game.is_solved and not Window.matches_media("(prefers-reduced-motion: reduce)")
}

task walk {
  run while @is_playing

  var last_frame = await Window.next_frame()
  while not @is_over {
    now = await Window.next_frame()

    // A hidden tab gets no frames, so a long gap counts as a short one.
    seconds = min(now - last_frame, 100.0) / 1000.0
    last_frame = now
    advance(seconds)
  }

  sound.sigh()
  @is_playing = false
}

fn advance(seconds: F64) {
  paid_before = @paid
  @walked = min(@walked + journey.pace(game.town, @walked) * seconds, @length)
  if @paid > paid_before { sound.clink(@paid, game.town.last_toll()) }
}

pub fn play_or_pause() {
  if @is_over { @walked = 0.0 }
  @is_playing = not @is_playing
}

pub fn skip_to(toll: Int) {
  @is_playing = false
  @walked = F64(toll)
}
