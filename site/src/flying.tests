// Flying by hand with the world running, as the instruments and the picture show it.
import test_tabs { css, wait }
import ./controls { Controls }
import ./instruments { instruments_in, ledger_in }
import ./picture { Pixel, color_at, look_after, point_at, red_at }
import ./player { hands_in, is_pilot_flying, open_festival }

with test_tabs

const sky_overhead = Pixel(400, 100)

test "holding Space takes over from the pilot, pushes air out, and lifts the balloon later" {
  set_time_limit(720s)
  tab = open_festival()
  tab.key_down("space")
  wait(3s)
  tab.key_up("space")
  expect not is_pilot_flying(tab)
  air = ledger_in(tab)
  expect air.left > air.entered + 60 and air.at_first + air.entered - air.left == air.inside
  expect instruments_in(tab).meters < 2.0
  wait(5s)
  expect instruments_in(tab).meters > 4.0
}

test "a vent button works beside the flame, and letting it go leaves the flame burning" {
  set_time_limit(720s)
  by_touch = each(false, true)
  tab = open_festival()
  if by_touch {
    tab.finger_down(css("canvas"), F64(sky_overhead.x), F64(sky_overhead.y), finger: 1)
    tab.finger_down("Left vent", 20.0, 20.0, finger: 2)
  } else {
    tab.key_down("space")
    tab.hover("Left vent")
    tab.pointer_down()
  }

  look_after(tab, 4800ms)
  expect instruments_in(tab).lift > 350
  expect hands_in(tab) == Controls { is_burning: true, pulls_left: true }.summary()

  // An open vent shows the bare heat, which is nearly white. The balloon is climbing.
  (left_vent, left_vent_later, flame) = (Pixel(343, 146), Pixel(343, 144), Pixel(400, 286))
  expect color_at(tab, left_vent).b > 200
  if by_touch { tab.finger_up(finger: 2) } else { tab.pointer_up() }
  wait(200ms)
  expect hands_in(tab) == Controls { is_burning: true }.summary()
  expect color_at(tab, left_vent_later).b < 160 and red_at(tab, flame) > 230
}

test "a mouse that only crosses a vent button lets go of nothing" {
  set_time_limit(720s)
  tab = open_festival()
  tab.hover("Left vent")
  tab.key_down("space")
  tab.key_down("left")
  sky_on_the_right = Pixel(500, 300)
  point_at(tab, sky_on_the_right)
  wait(5s)
  expect instruments_in(tab).lift > 350
  expect hands_in(tab) == Controls { is_burning: true, lean: -0.8 }.summary()
}

test "left alone it sits on the raft, and touching the sky lights it" {
  set_time_limit(720s)
  tab = open_festival()
  tab.click("Autopilot")
  look_after(tab, 1s)
  shown = instruments_in(tab)
  expect (shown.meters, shown.mark, shown.load, shown.degrees, shown.hovers)
    == (0.0, 5, 224, 0.0, 0)
  expect tab.is_visible("Burn, and wait: the lift comes late.")
  cheek = Pixel(340, 195)
  dark = red_at(tab, cheek)
  point_at(tab, sky_overhead)
  tab.pointer_down()
  look_after(tab, 300ms)
  expect red_at(tab, cheek) > dark + 40

  // This is the outermost light of the mark's upper row.
  outer_light = Pixel(198, 287)
  expect color_at(tab, outer_light).b > 150
}
