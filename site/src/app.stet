// The page: a canvas that fills the window, with the controls laid over it.
import browser
import icons { Icon }
import widgets/menus
import widgets/shortcuts { Command, Listener }
import ./drawing
import ./session
import ./shapes { Shape }

type Shortcut = switch_mode | undo

const commands = [
  Command { id: Shortcut.switch_mode, label: "Draw or fly", keys: "e" },
  Command { id: Shortcut.undo, label: "Undo", keys: "mod+z" },
]

var listener = Listener()

fn press_key(event: KeyEvent) {
  match @listener.press(event, commands) {
    some(:switch_mode) => session.switch_mode()
    some(:undo) => drawing.go_back()
    none => {}
  }
}

view Page() {
  <main class="dark" class.drawing={session.is_drawing} on.keydown={press_key(event)}>
    <canvas
      role="img"
      aria-label="A glowing hot-air balloon, tethered over a lake at a night festival."
      on.mount={session.show_on(element)}
      on.pointerdown={if session.is_drawing { drawing.press(event) }}
      on.pointermove={drawing.drag(event)}
      on.pointerup={drawing.release()}
      on.pointercancel={drawing.release()}
    ></canvas>
    <Heading/>
    <footer>
      if session.is_drawing { <drawing.Toolbar/> }
    </footer>
    if session.has_gpu == false { <p class="alert no-gpu">"This page needs WebGPU."</p> }
  </main>
}

view Heading() {
  <header>
    <h1>"Inside a Night Balloon"</h1>
    <div class="row">
      <button on.click={session.switch_mode()}>
        if session.is_drawing {
          <Icon name={icons.check}/>"Fly it"
        } else {
          <Icon name={icons.pencil}/>"Draw"
        }
      </button>
      <menus.Menu>
        view label() { "Balloons" }
        for shape in Shape.all {
          <menus.MenuItem on.click={drawing.start_from(shape.pattern())}>
            {shape.label}
          </menus.MenuItem>
        }
      </menus.Menu>
    </div>
  </header>
}
