// When the first click of a double click closes something, the second lands on whatever was behind
// it. That's an echo, and the paper, the sky and the bar ignore it. Stet itself only drops one that
// goes from a button to another button, as from the menu's Hangar to a card's Fly.
import browser

const longest_gap_ms = 500.0
const farthest_pixels = 32.0

// `cover` is what the click was on, which may be about to close.
data Click { lifted: PointerEvent, cover: browser.Element }

var latest: Click? = none
var is_swallowing = false

// An open menu takes every click, wherever it is.
pub fn note_release(event: PointerEvent) {
  target = browser.event_of(event.handle)?.target_element else return
  cover = target.closest("dialog, .toast, .offer") else document.query_selector("[role=menu]")
  if cover is some(found) { @latest = Click { lifted: event, cover: found } }
}

// It goes by the events' own times, since a launch can keep the page busy between them.
fn Click.is_echoed_by(self, press: PointerEvent) -> Bool {
  not @cover.is_connected
    and press.time_stamp - @lifted.time_stamp <= longest_gap_ms
    and (press.client_x - @lifted.client_x).hypot(press.client_y - @lifted.client_y)
      <= farthest_pixels
}

// Returns whether a press is an echo. If so, it moves no focus, and clicks nothing as it's lifted.
pub fn swallow(press: PointerEvent) -> ignorable Bool {
  @is_swallowing = @latest is some(click) and click.is_echoed_by(press)
  if @is_swallowing { press.prevent_default() }
  @is_swallowing
}

// Keeps an echo's click from the buttons in `bar`. A key's click has a `detail` of 0.
pub fn guard(bar: HTMLElement) {
  bar.on_click(
    click => if @is_swallowing and click.detail > 0 { click.stop_propagation() },
    capture: true,
  )
}
