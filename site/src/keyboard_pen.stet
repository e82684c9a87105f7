// Drawing with no pointer, by a pen that the keys move over the paper.
import shading { Vec2, vec2 }
import ./drawing
import ./grid
import ./grips { Holder }
import ./pattern
import ./session

// It starts just over the collar, and only shows while the keyboard is in use.
var place = vec2(28.5, 38.5)
var shows_nib = false
pub live nib = if @shows_nib and session.is_drawing { some(@place) } else { none }

const keyboard = Holder.key("Enter")

table heading_of(key: Str) -> Vec2? {
  "ArrowLeft"  => vec2(-1, 0)
  "ArrowRight" => vec2(1, 0)
  "ArrowUp"    => vec2(0, -1)
  "ArrowDown"  => vec2(0, 1)
  else         => none
}

// While the paper has the focus, the arrows move the pen, and Enter puts it down or lifts it.
pub fn press_key(event: KeyEvent) {
  if event.ctrl or event.meta or event.alt { return }
  if event.key == "Enter" {
    if event.repeat { return }
    if drawing.is_held_by(keyboard) {
      drawing.end_stroke()
    } else {
      drawing.begin_stroke(keyboard, @place)
    }
  } else {
    stride = (heading_of(event.key) else return) * (if event.shift { 4 } else { 1 })
    at = @place + stride
    @place =
      vec2(at.x.clamp(2.5, F32(grid.columns) - 2.5), at.y.clamp(2.5, F32(pattern.mouth_row) + 0.5))
    drawing.move_pen(keyboard, @place)
  }

  @shows_nib = true
  event.prevent_default()
  event.stop_propagation()
}

// A pointer gives the paper the focus too, but only once it has begun a stroke.
pub fn enter_paper() { @shows_nib = not drawing.is_pen_down() }

pub fn leave_paper() {
  hide()
  if drawing.is_held_by(keyboard) { drawing.end_stroke() }
}

pub fn hide() { @shows_nib = false }
