// The drawing table's state and its toolbar.
import icons { Icon }
import extra/undo
import ./pattern { Dye, Pattern }
import ./session
import ./sketchbook
import ./workshop { Pen, Tool }

var tool = Tool.cloth
var dye = Dye.gold
var pen: Pen? = none
var pen_pointer = 0
var history = undo.History<Pattern>.new(max_steps: 60)

pub fn press(event: PointerEvent) {
  end_stroke()
  @pen = Pen(@tool, @dye, session.paper_under(event), session.current_pattern())
  @pen_pointer = event.id
  drag(event)
}

pub fn drag(event: PointerEvent) {
  if event.id != @pen_pointer { return }
  if edit @pen is some(held) {
    var drawn = session.current_pattern()
    held.move(edit drawn, session.paper_under(event))
    session.resew(drawn)
  }
}

pub fn lift(event: PointerEvent) {
  if event.id == @pen_pointer { end_stroke() }
}

// Whatever takes the balloon or the table from under the pen has to do this first.
pub fn end_stroke() {
  held = @pen.take() else return
  var drawn = session.current_pattern()
  held.lift(edit drawn)
  if drawn == held.before { return }
  @history.record(held.before)
  settle_on(drawn)
}

fn settle_on(drawn: Pattern) {
  session.resew(drawn)
  sketchbook.keep(drawn)
}

// Puts another balloon on the raft, as a step that can be undone.
pub fn start_from(drawn: Pattern) {
  end_stroke()
  @history.record(session.current_pattern())
  session.launch(drawn)
  sketchbook.keep(drawn)
}

pub fn go_back() {
  end_stroke()
  var drawn = session.current_pattern()
  if @history.undo(edit drawn) { settle_on(drawn) }
}

pub fn go_forward() {
  end_stroke()
  var drawn = session.current_pattern()
  if @history.redo(edit drawn) { settle_on(drawn) }
}

pub view Toolbar() {
  <p class="hint">{@tool.hint}</p>
  <div class="bar">
    <div class="segmented" role="group" aria-label="Tool">
      for choice in Tool.all {
        <button aria-pressed={choice == @tool} on.click={@tool = choice}>{choice.label}</button>
      }
    </div>
    <div class="dyes" role="group" aria-label="Color">
      for choice in Dye.all {
        <button
          class="plain"
          aria-label={choice.label}
          aria-pressed={choice == @dye}
          style.background-color="rgb({choice.hex >> 16} {(choice.hex >> 8) & 255} {choice.hex & 255})"
          on.click={@dye = choice}
        ></button>
      }
    </div>
    <button class="ghost" aria-label="Undo" disabled={not @history.can_undo()} on.click={go_back()}>
      <Icon name={icons.undo_2}/><span class="wide-only">"Undo"</span>
    </button>
    <button
      class="ghost"
      aria-label="Redo"
      disabled={not @history.can_redo()}
      on.click={go_forward()}
    >
      <Icon name={icons.redo_2}/><span class="wide-only">"Redo"</span>
    </button>
    <button class="ghost" on.click={start_from(Pattern())}>
      <Icon name={icons.eraser}/>"Clear"
    </button>
  </div>
}
