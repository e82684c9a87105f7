import random
import test_tabs { css, open_tab }
import ./controls { Controls }
import ./instruments { lift_and_load_in }
import ./player { Device, hands_in, is_pilot_flying, open_table, saved_in, slide_to, touch }
import ./workshop { Tool }

with test_tabs

test "the keyboard alone can draw" {
  tab = open_tab("/")
  tab.press("e")
  tab.press("tab")
  tab.press("enter")
  for _ in 0..20 { tab.press("left") }
  tab.press("enter")
  expect tab.is_visible("Fly it") and lift_and_load_in(tab) != (0, 224)
}

// The keyboard's pen starts just over the collar, and Shift moves it four cells at a time.
test "with each tool, the arrow keys draw just what a finger does along the same path" {
  set_time_limit(720s)
  choice = Tool.all[each(0..5)]
  (typed, touched) = (open_table(), open_table(device: Device { browser: "other" }))
  typed.press_in(choice.label, "enter")
  touched.click(choice.label)
  var chance = random.new(u64(Int(choice))), at = vec2(28.5, 38.5), is_down = false
  for turn in 0..24 {
    if turn % 6 is 1 | 5 {
      typed.press_in(css("canvas"), "enter")
      if is_down { touched.finger_up() } else { touch(touched, at) }
      is_down = not is_down
    }

    (name, heading) = [
      ("left", vec2(-1, 0)), ("right", vec2(1, 0)), ("up", vec2(0, -1)), ("up", vec2(0, -1)),
      ("down", vec2(0, 1)),
    ][chance.below(5)]
    is_stride = chance.below(2) == 0
    typed.press_in(css("canvas"), if is_stride { "shift+{name}" } else { name })
    at += heading * (if is_stride { 4 } else { 1 })
    if is_down { slide_to(touched, at) }
  }

  expect typed.stored(:local, "sketchbook") is not none
  expect saved_in(typed) == saved_in(touched)
  typed.press("e")
  expect is_pilot_flying(typed)
}

test "leaving the paper lifts the keyboard's pen, and the arrows fly the balloon again" {
  tab = open_table()
  tab.press_in(css("canvas"), "enter")
  tab.press("shift+left")
  expect tab.is_disabled("Undo")
  tab.press(each("tab", "e"))
  tab.key_down("left")
  expect hands_in(tab) == Controls { lean: -0.8 }.summary()
  expect tab.stored(:local, "sketchbook") is not none
}
