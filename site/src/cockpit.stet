// The player's hands, and the buttons for them.
import icons { Icon }
import ./controls { Controls }
import ./echo
import ./grips { Grip, Grips, Holder, Place }

pub var has_autopilot = true
var held = Grips()

// This is none while the festival's pilot is flying.
pub live hands = if @has_autopilot { none } else { some(@held.sum()) }

// A key that's let go in another window is never reported.
task let_go_on_blur {
  loop {
    await Window.wait_for(["blur"])
    @held = Grips()
  }
}

fn hold(holder: Holder, place: Place, pulls: Controls) {
  @held.hold(holder, Grip { place, pulls })
  @has_autopilot = false
}

pub fn release_pointer(event: PointerEvent) { @held.let_go(:pointer(event.id)) }
pub fn release_buttons() { @held.let_go_of_buttons() }

// Holding the pointer on the picture burns, with the flame leaning toward it.
pub fn press(event: PointerEvent) { hold(:pointer(event.id), :sky, flame_toward(event)) }

pub fn aim(event: PointerEvent) {
  if @held.is_on_sky(:pointer(event.id)) {
    @held.hold(:pointer(event.id), Grip { place: :sky, pulls: flame_toward(event) })
  }
}

fn flame_toward(event: PointerEvent) -> Controls {
  Controls {
    is_burning: true,
    lean: ((event.x / max(event.width, 1.0) - 0.5) * 3.0).clamp(-1.0, 1.0),
  }
}

table pulled_by(key: Str) -> Controls? {
  " " or "ArrowUp" => Controls { is_burning: true }
  "ArrowLeft"      => Controls { lean: -0.8 }
  "ArrowRight"     => Controls { lean: 0.8 }
  "ArrowDown"      => Controls { pulls_left: true, pulls_right: true }
  "a" or "A"       => Controls { pulls_left: true }
  "d" or "D"       => Controls { pulls_right: true }
  else             => none
}

// Shift or Alt can change a key's name while it's down, but not its code. A key on a screen may
// have no code.
fn holder_of(event: KeyEvent) -> Holder {
  :key(if event.code.is_empty() { event.key.lower_ascii() } else { event.code })
}

pub fn press_key(event: KeyEvent) {
  // A Space that repeats under Cmd would press the button that has the focus, when it comes up.
  if event.key == " " and event.repeat { event.prevent_default() }
  if event.ctrl or event.meta or event.alt { return }
  pulls = pulled_by(event.key) else return
  event.prevent_default()
  hold(holder_of(event), :keyboard, pulls)
}

// Letting go of a Space that was burning mustn't also press the button that has the focus.
pub fn release_key(event: KeyEvent) {
  if @held.has(holder_of(event)) { event.prevent_default() }
  @held.let_go(holder_of(event))

  // A Mac reports no key that's let go while Cmd is down, so any of them may be up by now.
  if event.key == "Meta" { @held.let_go_of_keys() }
}

pub view Levers() {
  <p class="hint">
    "Hold the sky to burn."
    <span class="wide-only">" Or hold Space, lean with ← →, and vent with A and D."</span>
  </p>
  <div class="bar">
    <Lever pulls={Controls { pulls_left: true }}>"Left vent"</Lever>
    <Lever class="primary" pulls={Controls { is_burning: true }}>
      <Icon name={icons.flame}/>"Burn"
    </Lever>
    <Lever pulls={Controls { pulls_right: true }}>"Right vent"</Lever>
    <button
      class="ghost"
      aria-pressed={@has_autopilot}
      on.click={@has_autopilot = not @has_autopilot}
    >
      "Autopilot"
    </button>
  </div>
}

// A button that works for as long as it's held down. It's the page that hears a key or a pointer
// being let go, since the focus may have moved by then.
view Lever(pulls: Controls, children: view(), ...button) {
  <button
    ...
    on.pointerdown={
      if event.button == 0 and not echo.swallow(event) { hold(:pointer(event.id), :button, pulls) }
    }
    on.pointermove={if is_outside(event) { release_pointer(event) }}
    on.keydown.enter={if not event.repeat { hold(holder_of(event), :button, pulls) }}
  >
    children()
  </button>
}

// A button hears the moves beyond its edges only of a pointer that was pressed on it.
fn is_outside(event: PointerEvent) -> Bool {
  not (0.0 <= event.x <= event.width and 0.0 <= event.y <= event.height)
}
