// Follows README.md's first drawing and first hover, so that they stay true.
import shading { vec2 }
import test_tabs { css, wait }
import ./instruments { instruments_in, load_in }
import ./player { Device, mirror_button, on_screen, open_table }

with test_tabs

test "README's first drawing weighs what it says, and its way of flying scores a hover" {
  set_time_limit(720s)
  device = Device { has_gpu: true }
  tab = open_table(device: device)
  tab.click("Clear")
  wait(1s)
  (x, y) = on_screen(vec2(28, 42.5), device: device)
  tab.point_at(css("canvas"), x, y)
  tab.pointer_down()
  tab.pointer_up()
  tab.press("enter")
  for (arrow, times) in [("left", 3), ("up", 7), ("right", 3), ("down", 7)] {
    for _ in 0..times { tab.press("shift+{arrow}") }
  }

  tab.press("enter")
  expect load_in(tab) == 155
  tab.click(mirror_button)
  expect load_in(tab) == 234
  tab.click("Fly it")

  // This player takes over at once, or once the pilot has it up, and looks twice a second.
  wait(each(0s, 20s))
  tab.press("space")
  var is_burning = false
  for _ in 0..120 {
    shown = instruments_in(tab)
    if shown.hovers == 1 { break }
    wants_to_burn = shown.lift < (if shown.meters < F64(shown.mark) { 250 } else { 215 })
    if wants_to_burn and not is_burning { tab.key_down("space") }
    if is_burning and not wants_to_burn { tab.key_up("space") }
    is_burning = wants_to_burn
    wait(500ms)
  }

  expect instruments_in(tab).hovers == 1
}
