// Keeps the keys that are pressed in the hangar, or in a name, from the balloon and the table.
import ./gallery

// Only the latest key to go down repeats, so it's enough to know whether that went down here.
var has_latest_key = false

pub fn take_key(event: KeyEvent) {
  @has_latest_key = true
  event.stop_propagation()
}

// Whether a key that has reached the page is really the hangar's. It may have been held since the
// hangar closed, or pressed in it while nothing had the focus.
pub fn owns_key(event: KeyEvent) -> Bool {
  @has_latest_key = gallery.is_open or (@has_latest_key and event.repeat)
  @has_latest_key
}
