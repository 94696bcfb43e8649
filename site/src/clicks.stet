// Has a double click count as one. Its first half may move the page, so the second is stopped
// wherever it lands. Stet would drop a click that lands on another control, but let it move the
// focus.
import browser
import ./game { Selection }

// In pixels. A phone may call two quick taps on neighboring coins a double click too.
const half_a_coin = 20.0

var latest: MouseEvent? = none
var counts_once = false

// If the latest click turns out to begin a double click, the rest of that is ignored.
pub fn count_once() { @counts_once = true }

pub fn pick(picked: Selection) {
  count_once()
  game.pick(picked)
}

task ignore_second_halves {
  // Moving the focus would pick a bridge, or take Space away from the replay.
  window.on_mousedown(press => if is_second_half(press) { press.prevent_default() }, capture: true)
  window.on_click(click => hear(click), capture: true)
}

fn hear(click: MouseEvent) {
  if is_second_half(click) {
    click.prevent_default()
    click.stop_propagation()
  } else {
    @latest = click
    @counts_once = false
  }
}

fn is_second_half(event: MouseEvent) -> Bool {
  @counts_once
    and event.detail > 1
    and @latest is some(first)
    and (event.client_x - first.client_x).hypot(event.client_y - first.client_y) < half_a_coin
}
