// The drawing table's hint and its bar of tools.
import icons { Icon }
import ./drawing
import ./gallery
import ./history
import ./keyboard_pen
import ./pattern { Dye, Pattern }
import ./workshop { Tool }

pub view Toolbar() {
  <p class="hint">
    <span>{drawing.tool.hint}</span>
    if keyboard_pen.nib is not none {
      <span>" Arrows move the pen, and Enter puts it down or lifts it."</span>
    }
  </p>
  <div class="bar">
    <div class="segmented" role="group" aria-label="Tool">
      for choice in Tool.all {
        <button aria-pressed={choice == drawing.tool} on.click={drawing.pick_tool(choice)}>
          {choice.label}
        </button>
      }
    </div>
    <div class="dyes" role="group" aria-label="Color">
      for choice in Dye.all {
        <button
          class="plain"
          aria-label={choice.label}
          aria-pressed={choice == drawing.dye}
          style.background-color="{choice.color()}"
          on.click={drawing.pick_dye(choice)}
        ></button>
      }
    </div>
    <button
      class="ghost"
      aria-label="Undo"
      disabled={not history.can_go_back}
      on.click={history.go_back()}
    >
      <Icon name={icons.undo_2}/><span class="wide-only">"Undo"</span>
    </button>
    <button
      class="ghost"
      aria-label="Redo"
      title="Redo"
      disabled={not history.can_go_forward}
      on.click={history.go_forward()}
    >
      <Icon name={icons.redo_2}/>
    </button>
    <button
      class="ghost mirror"
      title="Copy the left half onto the right"
      on.click={drawing.mirror()}
    >
      "Mirror " <small>"left → right"</small>
    </button>
    <button class="ghost" on.click={drawing.start_from(Pattern())}>
      <Icon name={icons.eraser}/>"Clear"
    </button>
    <button class="ghost" on.click={gallery.open(:keep_button)}>
      <Icon name={icons.bookmark}/>"Keep"
    </button>
  </div>
}
