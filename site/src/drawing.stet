// The drawing table's state and its toolbar.
import icons { Icon }
import shading { Vec2, vec2 }
import extra/undo
import ./gallery
import ./grid
import ./grips { Holder }
import ./pattern { Dye, Pattern }
import ./session
import ./sketchbook { Swap }
import ./workshop { Pen, Tool }

var tool = Tool.cloth
var dye = Dye.gold
var pen: Pen? = none
var pen_holder = Holder.pointer(0)

// `swap` is what the step that led to this sheet did to Your drawing, if anything.
data Sheet { drawn: Pattern, swap: Swap? }

var history = undo.History<Sheet>.new(max_steps: 60)
var latest_swap: Swap? = none

// The keyboard's pen starts just over the collar, and only shows while the keyboard is in use.
var keyboard_at = vec2(28.5, 38.5)
var shows_nib = false
pub live nib = if @shows_nib and session.is_drawing { some(@keyboard_at) } else { none }

const keyboard = Holder.key("Enter")

pub fn press(event: PointerEvent) {
  @shows_nib = false
  begin_stroke(:pointer(event.id), session.paper_under(event))
}

pub fn drag(event: PointerEvent) { move_pen(:pointer(event.id), session.paper_under(event)) }

pub fn lift(event: PointerEvent) {
  if is_held_by(:pointer(event.id)) { end_stroke() }
}

table heading_of(key: Str) -> Vec2? {
  "ArrowLeft"  => vec2(-1, 0)
  "ArrowRight" => vec2(1, 0)
  "ArrowUp"    => vec2(0, -1)
  "ArrowDown"  => vec2(0, 1)
  else         => none
}

// While the paper has the focus, the arrows move the pen, and Enter puts it down or lifts it.
pub fn press_key(event: KeyEvent) {
  if event.ctrl or event.meta or event.alt { return }
  if event.key == "Enter" {
    if event.repeat { return }
    if is_held_by(keyboard) { end_stroke() } else { begin_stroke(keyboard, @keyboard_at) }
  } else {
    stride = (heading_of(event.key) else return) * (if event.shift { 4 } else { 1 })
    at = @keyboard_at + stride
    @keyboard_at =
      vec2(at.x.clamp(2.5, F32(grid.columns) - 2.5), at.y.clamp(2.5, F32(pattern.mouth_row) + 0.5))
    move_pen(keyboard, @keyboard_at)
  }

  @shows_nib = true
  event.prevent_default()
  event.stop_propagation()
}

// A pointer gives the paper the focus too, but only once it has begun a stroke.
pub fn enter_paper() { @shows_nib = @pen is none }

pub fn leave_paper() {
  @shows_nib = false
  if is_held_by(keyboard) { end_stroke() }
}

fn is_held_by(holder: Holder) -> Bool { @pen is not none and @pen_holder == holder }

fn begin_stroke(holder: Holder, at: Vec2) {
  end_stroke()
  @pen = Pen(@tool, @dye, at, session.current_pattern())
  @pen_holder = holder
  move_pen(holder, at)
}

fn move_pen(holder: Holder, to: Vec2) {
  if holder != @pen_holder { return }
  if edit @pen is some(held) {
    var drawn = session.current_pattern()
    held.move(edit drawn, to)
    session.resew(drawn)
  }
}

// Whatever takes the balloon or the table from under the pen has to do this first.
pub fn end_stroke() {
  held = @pen.take() else return
  var drawn = session.current_pattern()
  held.lift(edit drawn)
  if drawn == held.before { return }
  session.resew(drawn)
  record(held.before, sketchbook.keep_as_own(drawn))
}

// Adds a step that began on `before`, and made this swap.
fn record(before: Pattern, swap: Swap?) {
  @history.record(Sheet { drawn: before, swap: replace(edit @latest_swap, swap) })
}

// Puts another balloon on the raft, as a step that can be undone.
pub fn start_from(drawn: Pattern) {
  end_stroke()
  record(session.current_pattern(), none)
  session.launch(drawn)
  sketchbook.keep(drawn, none)
}

// Counts as a stroke, and so as nothing if it changes nothing.
fn mirror() {
  end_stroke()
  before = session.current_pattern()
  session.mirror()
  drawn = session.current_pattern()
  if drawn != before { record(before, sketchbook.keep_as_own(drawn)) }
}

pub fn go_back() {
  end_stroke()
  var sheet = present_sheet()
  if @history.undo(edit sheet) { turn_to(sheet, @latest_swap?.reversed()) }
}

pub fn go_forward() {
  end_stroke()
  var sheet = present_sheet()
  if @history.redo(edit sheet) { turn_to(sheet, sheet.swap) }
}

fn present_sheet() -> Sheet {
  Sheet { drawn: session.current_pattern(), swap: @latest_swap }
}

fn turn_to(sheet: Sheet, swap: Swap?) {
  session.resew(sheet.drawn)
  sketchbook.keep(sheet.drawn, swap)
  @latest_swap = sheet.swap
}

pub view Toolbar() {
  <p class="hint">
    <span>{@tool.hint}</span>
    if @nib is not none {
      <span>" Arrows move the pen, and Enter puts it down or lifts it."</span>
    }
  </p>
  <div class="bar">
    <div class="segmented" role="group" aria-label="Tool">
      for choice in Tool.all {
        <button aria-pressed={choice == @tool} on.click={@tool = choice}>{choice.label}</button>
      }
    </div>
    <div class="dyes" role="group" aria-label="Color">
      for choice in Dye.all {
        <button
          class="plain"
          aria-label={choice.label}
          aria-pressed={choice == @dye}
          style.background-color="rgb({choice.hex >> 16} {(choice.hex >> 8) & 255} {choice.hex & 255})"
          on.click={@dye = choice}
        ></button>
      }
    </div>
    <button class="ghost" aria-label="Undo" disabled={not @history.can_undo()} on.click={go_back()}>
      <Icon name={icons.undo_2}/><span class="wide-only">"Undo"</span>
    </button>
    <button
      class="ghost"
      aria-label="Redo"
      title="Redo"
      disabled={not @history.can_redo()}
      on.click={go_forward()}
    >
      <Icon name={icons.redo_2}/>
    </button>
    <button class="ghost mirror" title="Copy the left half onto the right" on.click={mirror()}>
      "Mirror " <small>"left → right"</small>
    </button>
    <button class="ghost" on.click={start_from(Pattern())}>
      <Icon name={icons.eraser}/>"Clear"
    </button>
    <button class="ghost" on.click={gallery.open(:keep_button)}>
      <Icon name={icons.bookmark}/>"Keep"
    </button>
  </div>
}
