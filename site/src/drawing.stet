// The ways to change the drawing: a stroke of the pen, Mirror, and starting from another balloon.
import shading { Vec2 }
import ./grips { Holder }
import ./history { Step }
import ./keyboard_pen
import ./pattern { Dye, Pattern }
import ./session
import ./sketchbook
import ./workshop { Pen, Tool }

pub var tool = Tool.cloth
pub var dye = Dye.gold

// There's one pen, which a pointer or the keyboard holds for the length of a stroke.
var pen: Pen? = none
var pen_holder = Holder.pointer(0)

pub fn pick_tool(choice: Tool) { @tool = choice }
pub fn pick_dye(choice: Dye) { @dye = choice }

pub fn press(event: PointerEvent) {
  keyboard_pen.hide()
  begin_stroke(:pointer(event.id), session.paper_under(event))
}

pub fn drag(event: PointerEvent) { move_pen(:pointer(event.id), session.paper_under(event)) }

pub fn lift(event: PointerEvent) {
  if is_held_by(:pointer(event.id)) { end_stroke() }
}

pub fn is_pen_down() -> Bool { @pen is not none }
pub fn is_held_by(holder: Holder) -> Bool { is_pen_down() and @pen_holder == holder }

pub fn begin_stroke(holder: Holder, at: Vec2) {
  end_stroke()
  @pen = Pen(@tool, @dye, at, session.current_pattern())
  @pen_holder = holder
  move_pen(holder, at)
}

pub fn move_pen(holder: Holder, to: Vec2) {
  if holder != @pen_holder { return }
  if edit @pen is some(held) {
    var drawn = session.current_pattern()
    held.move(edit drawn, to)
    session.resew(drawn)
  }
}

// Whatever takes the balloon or the table from under the pen has to do this first.
pub fn end_stroke() {
  held = @pen.take() else return
  var drawn = session.current_pattern()
  held.lift(edit drawn)
  if drawn == held.before { return }
  session.resew(drawn)
  history.record(Step { before: held.before, after: drawn, swap: sketchbook.save_as_own(drawn) })
}

// Puts another balloon on the raft, as a step that can be undone.
pub fn start_from(drawn: Pattern) {
  end_stroke()
  history.record(Step { before: session.current_pattern(), after: drawn, swap: none })
  session.launch(drawn)
  sketchbook.save_flying(drawn, none)
}

// Counts as a stroke, and so as nothing if it changes nothing.
pub fn mirror() {
  end_stroke()
  before = session.current_pattern()
  session.mirror()
  drawn = session.current_pattern()
  if drawn == before { return }
  history.record(Step { before, after: drawn, swap: sketchbook.save_as_own(drawn) })
}
