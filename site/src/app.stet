// The page: a canvas that fills the window, with the controls laid over it.
import browser
import icons { Icon }
import widgets/dialog
import widgets/menus
import widgets/shortcuts { Command, Listener }
import widgets/toasts
import ./cockpit
import ./drawing
import ./echo
import ./gallery
import ./hangar
import ./history
import ./keyboard_pen
import ./offer
import ./readings { Reading }
import ./session
import ./shapes { Shape }
import ./sketchbook
import ./toolbar
import ./typing

// Whatever is added to the page, a kept balloon is only deleted after a yes.
claim before hangar.Hangar.delete(_, _) { dialog.confirm returned true }

// And only a stroke or Mirror makes a new Your drawing.
claim never uses sketchbook.save_as_own except [drawing.end_stroke, drawing.mirror]

type Shortcut = switch_mode | undo | redo

const commands = [
  Command { id: Shortcut.switch_mode, label: "Draw or fly", keys: "e" },
  Command { id: Shortcut.undo, label: "Undo", keys: "mod+z" },
  Command { id: Shortcut.redo, label: "Redo", keys: "mod+shift+z" },
]

var listener = Listener()

fn press_key(event: KeyEvent) {
  if typing.owns_key(event) {
    // Enter or Space would otherwise press the button that has got the focus back.
    if event.repeat { event.prevent_default() }
    return
  }

  match @listener.press(event, commands) {
    some(:switch_mode) => if not event.repeat { session.switch_mode() }
    some(:undo) => history.go_back()
    some(:redo) => history.go_forward()
    none => cockpit.press_key(event)
  }
}

fn release_pointer(event: PointerEvent) {
  drawing.lift(event)
  cockpit.release_pointer(event)
}

view Page() {
  <main
    id="festival"
    tabindex="-1"
    class="dark"
    class.drawing={session.is_drawing}
    data-hands={cockpit.hands?.summary()}
    on.keydown={press_key(event)}
    on.keyup={cockpit.release_key(event)}
    on.pointerup={
      echo.note_release(event)
      release_pointer(event)
    }
    on.pointercancel={release_pointer(event)}
    on.lostpointercapture={release_pointer(event)}
  >
    <canvas
      role={if session.is_drawing { "application" } else { "img" }}
      aria-label="A glowing hot-air balloon, tethered over a lake at a night festival."
      tabindex={if session.is_drawing { some(0) } else { none }}
      on.mount={session.show_on(element)}
      on.pointerdown={
        if event.button != 0 or echo.swallow(event) { return }
        if session.is_drawing { drawing.press(event) } else { cockpit.press(event) }
      }
      on.pointermove={
        if session.is_drawing { drawing.drag(event) }
        cockpit.aim(event)
      }
      on.keydown={if session.is_drawing { keyboard_pen.press_key(event) }}
      on.focus={keyboard_pen.enter_paper()}
      on.blur={keyboard_pen.leave_paper()}
    ></canvas>
    <Heading/>
    <offer.Offer/>
    <Instruments/>
    <footer on.mount={echo.guard(element)} on.pointerdown={echo.swallow(event)}>
      if session.is_drawing { <toolbar.Toolbar/> } else { <cockpit.Levers/> }
    </footer>
    <gallery.HangarDialog/>
    <toasts.ToastList/>
    if session.has_gpu == false { <p class="alert no-gpu">"This page needs WebGPU."</p> }
  </main>
}

view Heading() {
  <header>
    <h1>"Inside a Night Balloon"</h1>
    <div class="row">
      <button on.click={session.switch_mode()}>
        if session.is_drawing {
          <Icon name={icons.check}/>"Fly it"
        } else {
          <Icon name={icons.pencil}/>"Draw"
        }
      </button>
      <Balloons/>
    </div>
  </header>
}

// The menu keeps its arrows to itself, and Space has to be kept from the burner too.
view Balloons() {
  <div on.keydown={if event.key == " " { event.stop_propagation() }}>
    <menus.Menu>
      view label() { "Balloons" }
      if sketchbook.own is some(drawn) {
        <menus.MenuItem on.click={gallery.fly(drawn)}>"Your drawing"</menus.MenuItem>
      }
      for shape in Shape.all {
        <menus.MenuItem on.click={gallery.fly(shape.pattern())}>{shape.label}</menus.MenuItem>
      }
      <hr/>
      <menus.MenuItem on.click={gallery.open(:menu)}>"Hangar"</menus.MenuItem>
    </menus.Menu>
  </div>
}

view Instruments() {
  <aside aria-label="Instruments">
    <Figures class="flight" rows={session.readings.flight}/>
    <progress aria-label="Hover held" max="1" value={session.readings.progress}></progress>
    <p role="status">{session.readings.advice.words}</p>
    <Figures class="ledger wide-only" rows={session.readings.air}/>
  </aside>
}

view Figures(rows: [Reading], ...dl) {
  <dl ...>
    for row in rows { <div><dt>{row.label}</dt><dd>{row.value}</dd></div> }
  </dl>
}
