// Undo and Redo. A step is a stroke, a Mirror or a launch.
import extra/undo
import ./drawing
import ./pattern { Pattern }
import ./session
import ./sketchbook { Swap }

// `swap` is what the step did to Your drawing, if anything.
pub data Step { before: Pattern, after: Pattern, swap: Swap? }

fn Step.reversed(self) -> Step {
  Step { before: @after, after: @before, swap: @swap?.reversed() }
}

// Each step is in just one of these. `latest` is the last that hasn't been undone, and Undo and
// Redo move it back and forth through the `others`.
var latest: Step? = none
var others = undo.History<Step?>.new(max_steps: 60)

pub live can_go_back = @others.can_undo()
pub live can_go_forward = @others.can_redo()

// Adds a step that has just been made.
pub fn record(take step: Step) {
  @others.record(@latest.take())
  @latest = step
}

pub fn go_back() {
  drawing.end_stroke()
  undone = @latest else return
  if @others.undo(edit @latest) { replay(undone.reversed()) }
}

pub fn go_forward() {
  drawing.end_stroke()
  if @others.redo(edit @latest) and @latest is some(redone) { replay(redone) }
}

fn replay(step: Step) {
  session.resew(step.after)
  sketchbook.save_flying(step.after, step.swap)
}
