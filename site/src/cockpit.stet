// The player's hands, and the buttons for them.
import icons { Icon }
import ./controls { Controls }

pub var has_autopilot = true
var held = Controls {}

// This is none while the festival's pilot is flying.
pub live hands = if @has_autopilot { none } else { some(@held) }

// A key that's let go in another window is never reported.
task let_go_on_blur {
  loop {
    await Window.wait_for(["blur"])
    let_go()
  }
}

pub fn let_go() { @held = Controls {} }

fn hold(wanted: Controls) {
  @held = wanted
  @has_autopilot = false
}

// Holding the pointer on the picture burns, with the flame leaning toward it.
pub fn press(event: PointerEvent) {
  hold(Controls { ..@held, is_burning: true })
  aim(event)
}

pub fn aim(event: PointerEvent) {
  if @held.is_burning and event.pressure > 0.0 {
    @held.lean = ((event.x / max(event.width, 1.0) - 0.5) * 3.0).clamp(-1.0, 1.0)
  }
}

pub fn follow_key(event: KeyEvent, is_down: Bool) {
  if is_down and (event.ctrl or event.meta or event.alt) { return }
  match event.key {
    " " | "ArrowUp" => @held.is_burning = is_down
    "ArrowLeft" => @held.lean = if is_down { -0.8 } else { max(@held.lean, 0.0) }
    "ArrowRight" => @held.lean = if is_down { 0.8 } else { min(@held.lean, 0.0) }
    "ArrowDown" => (@held.pulls_left, @held.pulls_right) = (is_down, is_down)
    "a" | "A" => @held.pulls_left = is_down
    "d" | "D" => @held.pulls_right = is_down
    else => return
  }

  event.prevent_default()
  if is_down { @has_autopilot = false }
}

pub view Levers() {
  <p class="hint">
    "Hold the sky to burn."
    <span class="wide-only">" Or hold Space, lean with ← →, and vent with A and D."</span>
  </p>
  <div class="bar">
    <Lever pulls={Controls { pulls_left: true }}>"Left vent"</Lever>
    <Lever class="primary" pulls={Controls { is_burning: true }}>
      <Icon name={icons.flame}/>"Burn"
    </Lever>
    <Lever pulls={Controls { pulls_right: true }}>"Right vent"</Lever>
    <button
      class="ghost"
      aria-pressed={@has_autopilot}
      on.click={@has_autopilot = not @has_autopilot}
    >
      "Autopilot"
    </button>
  </div>
}

// A button that works for as long as it's held down.
view Lever(pulls: Controls, children: view(), ...button) {
  <button
    ...
    on.pointerdown={hold(pulls)}
    on.pointerup={let_go()}
    on.pointerleave={let_go()}
    on.keydown.enter={hold(pulls)}
    on.keyup={if event.key == "Enter" { let_go() }}
  >
    children()
  </button>
}
