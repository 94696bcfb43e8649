// Hears the page's clicks, and keeps the second half of a double click from doing harm. There are
// two guards. `count_once` ignores that half altogether, and `ask_troll` only keeps it from buying.
import browser
import ./game { Selection }
import ./sales
import ./typing

// In pixels. A phone may call two quick taps on neighboring coins a double click too.
const half_a_coin = 20.0

var latest: MouseEvent? = none
var counts_once = false

// If the latest click turns out to begin a double click, the rest of that is ignored. The page may
// have moved by then, so it's stopped wherever it lands. Stet would drop a click that lands on
// another control, but let it move the focus.
pub fn count_once() { @counts_once = true }

// A second half would start a new move.
pub fn pick(picked: Selection) {
  count_once()
  game.pick(picked)
}

// A second half may have a hint explained or written in, which is free. But it comes before anyone
// could have read a new price.
pub fn ask_troll(click: PointerEvent) {
  if click.click_count > 1 and sales.hint is none { return }
  sales.ask_troll()
}

task hear_clicks {
  // Moving the focus would pick a bridge, or take Space away from the replay.
  window.on_mousedown(press => if is_second_half(press) { press.prevent_default() }, capture: true)
  window.on_click(click => hear(click), capture: true)

  // This hears only the clicks that weren't stopped.
  window.on_click(_ => typing.hear_click())
}

fn hear(click: MouseEvent) {
  if is_second_half(click) {
    click.prevent_default()
    click.stop_propagation()
  } else {
    @latest = click
    @counts_once = false
  }
}

fn is_second_half(event: MouseEvent) -> Bool {
  @counts_once
    and event.detail > 1
    and @latest is some(first)
    and (event.client_x - first.client_x).hypot(event.client_y - first.client_y) < half_a_coin
}
