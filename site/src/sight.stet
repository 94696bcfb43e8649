// Brings the map into sight when there's something new on it.
import ./clicks
import ./game

task follow_the_town {
  restart on game.is_solved, game.towns_opened

  // As a reloaded page is first drawn, it's scrolled back to where it was.
  await next_draw()

  // Space then pauses the replay. This scrolls to the button, so it has to come first.
  if game.is_solved { Window.focus("play") }
  show_map()
}

// The page goes to its top, and then down as far as a short window needs.
pub fn show_map() {
  // If a click led here, scrolling moves something else under the pointer before its second half.
  clicks.count_once()
  Window.scroll("html", 0, 0)
  Window.scroll_into_view("map")
}
