import random
import test_tabs { BrowserTab, css, open_tab }
import ./instruments { load_in }
import ./player { hands_in, is_pilot_flying }

with test_tabs

test "with Space and the Burn button both held, the flame goes out when the second is let go" {
  is_space_first = each(true, false)
  tab = open_tab("/")
  tab.key_down("space")
  tab.hover("Burn")
  tab.pointer_down()
  if is_space_first { tab.key_up("space") } else { tab.pointer_up() }
  expect hands_in(tab) == Controls { is_burning: true }.summary()
  if is_space_first { tab.pointer_up() } else { tab.key_up("space") }
  expect hands_in(tab) == Controls {}.summary()
}

// One way to hold a control. Each finger has its own number.
type Way = key(Str) | enter_on(Str) | mouse_on(Str) | finger_on(Str, Int)

const sky = "sky"

fn Way.press(self, tab: BrowserTab) {
  match self {
    :key(name) => tab.key_down(name)
    :enter_on(button) => {
      tab.focus(button)
      tab.key_down("enter")
    }
    :mouse_on(place) => {
      if place == sky { tab.point_at(css("canvas"), 768.0, 400.0) } else { tab.hover(place) }
      tab.pointer_down()
    }
    :finger_on(place, finger) => {
      if place == sky {
        tab.finger_down(css("canvas"), 512.0, 300.0, finger: finger)
      } else {
        tab.finger_down(place, 10.0 + F64(finger), 10.0, finger: finger)
      }
    }
  }
}

fn Way.release(self, tab: BrowserTab) {
  match self {
    :key(name) => tab.key_up(name)
    :enter_on(_) => tab.key_up("enter")
    :mouse_on(_) => tab.pointer_up()
    :finger_on(_, finger) => tab.finger_up(finger: finger)
  }
}

// The key, the mouse or the finger, which can only be in one place.
fn Way.holder(self) -> Text {
  match self {
    :key(name) => name
    :enter_on(_) => "enter"
    :mouse_on(_) => "mouse"
    :finger_on(_, finger) => "finger {finger}"
  }
}

fn Way.place(self) -> Str {
  match self {
    :key(place) | :enter_on(place) | :mouse_on(place) | :finger_on(place, _) => place
  }
}

const buttons = ["Left vent", "Burn", "Right vent"]

fn all_ways() -> List<Way> {
  var ways = ["space", "up", "down", "left", "right", "a", "d"].map(name => Way.key(name))
  for button in buttons { ways.push(:enter_on(button)) }
  for place in ["Left vent", "Burn", "Right vent", sky] {
    ways.extend([:mouse_on(place), :finger_on(place, 1), :finger_on(place, 2)])
  }

  ways
}

// What the hands should be doing, given all that's held, with the latest last.
fn sum_of(holding: [Way]) -> Text {
  var lean = 0.0
  for way in holding {
    if way.place() == "left" { lean = -0.8 }
    if way.place() == "right" { lean = 0.8 }
  }

  for way in holding {
    if way.place() == sky {
      lean = if way is :mouse_on(_) { 0.3 } else { -0.3 }
    }
  }

  Controls {
    is_burning: holding.any(way => way.place() is "space" | "up" | "Burn" | "sky"),
    pulls_left: holding.any(way => way.place() is "a" | "down" | "Left vent"),
    pulls_right: holding.any(way => way.place() is "d" | "down" | "Right vent"),
    lean,
  }.summary()
}

// Presses and releases at random. Now and then a pointer slides off its button, the idle mouse
// crosses one, or the page goes to the drawing table and back.
test "whatever is pressed and let go, in any order, the hands do just what's still held" {
  set_time_limit(720s)
  var chance = random.new(each(1, 2)), holding = List<Way>()
  tab = open_tab("/")
  tab.click("Autopilot")
  ways = all_ways()

  // A pointer or a key whose button has been taken away is still pressed, but isn't holding.
  var pressed = List<Way>()
  for _ in 0..200 {
    way = ways[chance.below(ways.size)]
    if chance.below(15) == 0 {
      tab.press("e")
      holding.retain(other => not buttons.has(other.place()))
      expect hands_in(tab) == sum_of(holding)
      tab.press("e")
    } else if pressed.size > 0 and chance.below(5) < pressed.size {
      lifted = pressed.remove(chance.below(pressed.size))
      holding.retain(other => other != lifted)
      if chance.below(2) == 0 and buttons.has(lifted.place()) {
        if lifted is :mouse_on(_) { tab.point_at(css("canvas"), 300.0, 500.0) }
        if lifted is :finger_on(_, finger) {
          tab.finger_move(css("canvas"), 300.0, 500.0, finger: finger)
        }

        if lifted is not :enter_on(_) { expect hands_in(tab) == sum_of(holding) }
      }

      lifted.release(tab)
    } else if pressed.all(other => other.holder() != way.holder()) {
      way.press(tab)
      pressed.push(way)
      holding.push(way)
    } else if pressed.all(other => other is not :mouse_on(_)) {
      tab.hover(buttons[chance.below(3)])
      tab.point_at(css("canvas"), 300.0, 500.0)
    }

    expect hands_in(tab) == sum_of(holding)
  }
}

test "leaving the window lets go of everything, and an interrupted touch lets go of its own" {
  tab = open_tab("/")
  Way.key("d").press(tab)
  Way.finger_on("Left vent", 1).press(tab)
  Way.finger_on(sky, 2).press(tab)
  tab.cancel_touch()
  expect hands_in(tab) == Controls { pulls_right: true }.summary()
  Way.mouse_on("Burn").press(tab)
  tab.hide()
  tab.show()
  expect hands_in(tab) == Controls {}.summary()
}

test "a key keeps its own control when the focus moves, or Shift changes its name" {
  tab = open_tab("/")
  Way.enter_on("Left vent").press(tab)
  tab.focus("Burn")
  tab.key_repeat("enter")
  tab.key_down("d")
  tab.key_down("shift")
  tab.key_repeat("d")
  expect hands_in(tab) == Controls { pulls_left: true, pulls_right: true }.summary()
  tab.key_up("d")
  tab.key_up("enter")
  expect hands_in(tab) == Controls {}.summary()
}

test "a finger can move on its button, and the flame follows only a pointer that holds the sky" {
  tab = open_tab("/")
  tab.finger_down(css(".primary svg"), 8.0, 8.0)
  tab.finger_move("Burn", 50.0, 20.0)
  tab.point_at(css("canvas"), 100.0, 400.0)
  expect hands_in(tab) == Controls { is_burning: true }.summary()
  tab.pointer_down()
  tab.point_at(css("canvas"), 1200.0, 400.0)
  expect hands_in(tab) == Controls { is_burning: true, lean: 1.0 }.summary()
  tab.point_at("Left vent", 10.0, 10.0)
  tab.point_at(css("canvas"), 100.0, 400.0)
  expect hands_in(tab) == Controls { is_burning: true, lean: -1.0 }.summary()
}

// Undo has nothing to undo until the stroke is finished.
test "at the drawing table, lifting the finger that held the sky doesn't end another's stroke" {
  tab = open_tab("/")
  Way.finger_on(sky, 1).press(tab)
  tab.press("e")
  tab.finger_down(css("canvas"), 800.0, 300.0, finger: 2)
  tab.finger_up(finger: 1)
  expect tab.is_disabled("Undo") and hands_in(tab) == Controls {}.summary()
  tab.finger_up(finger: 2)
  expect tab.is_enabled("Undo")
}

test "after a balloon is chosen, the down arrow opens the vents and not the menu" {
  tab = open_tab("/")
  tab.click("Balloons")
  tab.click("Fox")
  tab.key_down("down")
  expect not tab.is_visible("Fox")
  expect hands_in(tab) == Controls { pulls_left: true, pulls_right: true }.summary()
}

test "Space chooses a balloon from the menu, and leaves the pilot flying" {
  tab = open_tab("/")
  tab.click("Balloons")
  tab.press_in("Heart", "space")
  expect is_pilot_flying(tab)
  expect load_in(tab) == 318
}

test "a right click, or a flying key with Ctrl or Alt, leaves the pilot flying" {
  tab = open_tab("/")
  for target in [css("canvas"), "Burn"] { tab.right_click(target) }
  for key in ["ctrl+a", "alt+d", "ctrl+left"] { tab.press(key) }
  expect is_pilot_flying(tab)
  tab.press("a")
  expect not is_pilot_flying(tab)
}

test "holding E goes to the drawing table, and stays there" {
  tab = open_tab("/")
  tab.key_down("e")
  tab.key_repeat("e")
  expect tab.is_visible("Fly it")
}

const flying_keys = ["space", "up", "down", "left", "right", "a", "d"]

test "whichever button was clicked last, each flying key holds its control and opens nothing" {
  set_time_limit(240s)
  tab = open_tab("/")
  for label in [
    "Autopilot", "Burn", "Fox", "Draw", "Wall", "Blue", "Clear", "Undo", "Heart", "Fly it",
  ] {
    if label is "Fox" | "Heart" { tab.click("Balloons") }
    tab.click(label)
    for name in flying_keys {
      tab.key_down(name)
      expect hands_in(tab) == sum_of([:key(name)]) and not tab.is_visible("Whale")
      tab.key_up(name)
    }
  }
}

test "while the menu is open, no key takes over from the pilot" {
  tab = open_tab("/")
  if each(false, true) { tab.click("Balloons") } else { tab.press_in("Balloons", "enter") }
  expect tab.is_visible("Whale")
  tab.press(flying_keys[each(0..7)])
  expect is_pilot_flying(tab)
}

// A Mac reports no key that's let go while Cmd is down, so Space may well have come up.
test "letting go of Cmd puts out a burner that Space lit, and Space lights it again" {
  tab = open_tab("/")
  tab.key_down("space")
  tab.key_down("meta")
  tab.key_up("meta")
  expect hands_in(tab) == Controls {}.summary()
  tab.key_up("space")
  tab.key_down("space")
  expect hands_in(tab) == Controls { is_burning: true }.summary()
}

test "a key that Cmd let go of is heard again, though it was never reported to be up" {
  tab = open_tab("/")
  tab.key_down("space")
  tab.key_down("meta")
  tab.key_up("meta")
  tab.key_repeat("space")
  expect hands_in(tab) == Controls { is_burning: true }.summary()
}

test "Cmd shuts the vent that A holds, and leaves the burner that the mouse holds" {
  tab = open_tab("/")
  Way.mouse_on("Burn").press(tab)
  tab.key_down("a")
  tab.press("meta")
  expect hands_in(tab) == Controls { is_burning: true }.summary()
}

test "Cmd leaves the pilot flying" {
  tab = open_tab("/")
  tab.press("meta")
  expect is_pilot_flying(tab)
}

test "Cmd is heard in the menu and on the paper too" {
  tab = open_tab("/")
  tab.key_down("a")
  if each(true, false) {
    tab.click("Balloons")
  } else {
    tab.press("e")
    tab.focus(css("canvas"))
  }

  tab.press("meta")
  expect hands_in(tab) == Controls {}.summary()
}

fn Way.is_pointer(self) -> Bool { self is :mouse_on(_) | :finger_on(_, _) }

// Cmd is pressed by itself or for Undo, and other modifiers have to let go of nothing.
test "whatever is held, letting go of Cmd leaves just what the pointers hold" {
  set_time_limit(720s)
  var chance = random.new(each(1, 2))
  tab = open_tab("/")
  tab.click("Autopilot")
  ways = all_ways()
  for _ in 0..20 {
    var holding = List<Way>()
    for _ in 0..5 {
      way = ways[chance.below(ways.size)]
      if holding.any(other => other.holder() == way.holder()) { continue }
      way.press(tab)
      holding.push(way)
    }

    tab.press(["shift", "ctrl", "alt"][chance.below(3)])
    tab.key_down("meta")
    if chance.below(2) == 0 { tab.press("z") }
    expect hands_in(tab) == sum_of(holding)
    tab.key_up("meta")
    expect hands_in(tab) == sum_of(holding.filter(way => way.is_pointer()))
    for way in holding { way.release(tab) }
    expect hands_in(tab) == Controls {}.summary()
  }
}

test "a Space that Cmd let go of presses no button when it does come up" {
  set_time_limit(240s)
  label = each("Autopilot", "Draw", "Burn")
  tab = open_tab("/")
  tab.focus(label)
  tab.key_down("space")
  tab.key_down("meta")
  tab.key_repeat("space")
  tab.key_up("meta")
  expect hands_in(tab) == Controls {}.summary()
  tab.key_up("space")
  expect not is_pilot_flying(tab) and tab.is_visible("Draw")
}
