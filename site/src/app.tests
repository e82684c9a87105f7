import test_tabs { BrowserTab, becomes_true, css, open_tab, wait }
import ./controls { Controls }
import ./instruments { instruments_in, ledger_change, ledger_in, load_in }
import ./picture { Pixel, color_at, drag_through, look_after, point_at, red_at }
import ./player { hands_in, is_pilot_flying, mirror_button, open_festival, saved_in }
import ./shapes

with test_tabs

test "cloth appears where it's drawn, and Undo takes it off again" {
  set_time_limit(720s)
  tab = open_festival()
  tab.click("Draw")
  look_after(tab, 1s)
  expect red_at(tab, Pixel(570, 230)) < 50
  drag_through(tab, [Pixel(500, 230), Pixel(590, 230)])
  look_after(tab, 100ms)
  expect red_at(tab, Pixel(570, 230)) > 60
  tab.click("Undo")
  look_after(tab, 100ms)
  expect red_at(tab, Pixel(570, 230)) < 50
}

test "the keyboard's pen shows as a ring where it is, until the paper loses the focus" {
  set_time_limit(720s)
  tab = open_festival()
  tab.press("e")
  tab.press("tab")
  for _ in 0..5 { tab.press("shift+left") }
  look_after(tab, 1s)
  expect red_at(tab, Pixel(228, 321)) > 150 and red_at(tab, Pixel(237, 321)) < 100
  tab.press("tab")
  look_after(tab, 100ms)
  expect red_at(tab, Pixel(228, 321)) < 100
}

test "holding Space takes over from the pilot, pushes air out, and lifts the balloon later" {
  set_time_limit(720s)
  tab = open_festival()
  tab.key_down("space")
  wait(3s)
  tab.key_up("space")
  expect not is_pilot_flying(tab)
  air = ledger_in(tab)
  expect air.left > air.entered + 60 and air.at_first + air.entered - air.left == air.inside
  expect instruments_in(tab).meters < 2.0
  wait(5s)
  expect instruments_in(tab).meters > 4.0
}

test "a vent button works beside the flame, and letting it go leaves the flame burning" {
  set_time_limit(720s)
  by_touch = each(false, true)
  tab = open_festival()
  if by_touch {
    tab.finger_down(css("canvas"), 400.0, 100.0, finger: 1)
    tab.finger_down("Left vent", 20.0, 20.0, finger: 2)
  } else {
    tab.key_down("space")
    tab.hover("Left vent")
    tab.pointer_down()
  }

  look_after(tab, 4800ms)
  expect instruments_in(tab).lift > 350
  expect hands_in(tab) == Controls { is_burning: true, pulls_left: true }.summary()

  // An open vent shows the bare heat, which is nearly white.
  expect color_at(tab, Pixel(343, 146)).b > 200
  if by_touch { tab.finger_up(finger: 2) } else { tab.pointer_up() }
  wait(200ms)
  expect hands_in(tab) == Controls { is_burning: true }.summary()
  expect color_at(tab, Pixel(343, 144)).b < 160 and red_at(tab, Pixel(400, 286)) > 230
}

test "a mouse that only crosses a vent button lets go of nothing" {
  set_time_limit(720s)
  tab = open_festival()
  tab.hover("Left vent")
  tab.key_down("space")
  tab.key_down("left")
  point_at(tab, Pixel(500, 300))
  wait(5s)
  expect instruments_in(tab).lift > 350
  expect hands_in(tab) == Controls { is_burning: true, lean: -0.8 }.summary()
}

test "left alone it sits on the raft, and touching the sky lights it" {
  set_time_limit(720s)
  tab = open_festival()
  tab.click("Autopilot")
  look_after(tab, 1s)
  shown = instruments_in(tab)
  expect (shown.meters, shown.mark, shown.load, shown.degrees, shown.hovers)
    == (0.0, 5, 224, 0.0, 0)
  expect tab.is_visible("Burn, and wait: the lift comes late.")
  dark = red_at(tab, Pixel(340, 195))
  point_at(tab, Pixel(400, 100))
  tab.pointer_down()
  look_after(tab, 300ms)
  expect red_at(tab, Pixel(340, 195)) > dark + 40

  // This is the outermost light of the mark's upper row.
  expect color_at(tab, Pixel(198, 287)).b > 150
}

test "a wall shows as a dark line where it's drawn" {
  set_time_limit(720s)
  tab = open_festival()
  tab.press("e")
  tab.click("Wall")
  wait(1s)
  drag_through(tab, [Pixel(350, 179), Pixel(385, 179)])
  look_after(tab, 100ms)
  expect red_at(tab, Pixel(370, 179)) < red_at(tab, Pixel(430, 179)) - 40
}

test "the advice for the Whale's low tail names the vent on its other side" {
  set_time_limit(720s)
  tab = open_festival()
  tab.click("Balloons")
  tab.click("Whale")
  expect becomes_true(60s, () => tab.is_visible("The right side is low. Open the left vent."))
  expect instruments_in(tab).degrees > 0.0
}

test "a first drawing that hangs low on one side is told to draw a vent on the other" {
  set_time_limit(720s)
  tab = open_festival()
  tab.click("Draw")
  tab.click("Clear")
  wait(1s)
  point_at(tab, Pixel(400, 330))
  tab.pointer_down()
  for at in [
    Pixel(300, 310), Pixel(300, 110), Pixel(570, 110), Pixel(570, 220), Pixel(500, 220),
    Pixel(500, 310), Pixel(400, 330),
  ] {
    point_at(tab, at)
  }

  tab.pointer_up()
  tab.click("Fly it")
  expect becomes_true(
    60s,
    () => tab.is_visible("The left side is low. Draw a vent high on the right."),
  )
}

test "a Teardrop that's walled off is told that it isn't lifting, until Burn is let go" {
  set_time_limit(720s)
  tab = open_festival()
  tab.click("Autopilot")
  tab.click("Balloons")
  tab.click("Teardrop")
  tab.click("Draw")
  tab.click("Wall")
  wait(1s)
  drag_through(tab, [Pixel(280, 312), Pixel(520, 312)])
  tab.click("Fly it")

  // Any sooner, the warmth that's left above the wall could help it to hop off the raft.
  wait(20s)
  tab.hover("Burn")
  tab.pointer_down()
  wait(29s)
  expect tab.is_visible("Burn, and wait: the lift comes late.")
  wait(2s)
  expect tab.is_visible(
    "It isn't lifting. Redraw it with a wider way for the heat, or less cloth that stays cold."
  )
  tab.pointer_up()
  wait(200ms)
  expect tab.is_visible("Burn, and wait: the lift comes late.")
}

test "Cut leaves an ear behind with its air and its weight, and Undo sews on a cold one" {
  set_time_limit(720s)
  tab = open_festival()
  tab.click("Autopilot")
  tab.click("Draw")
  tab.click("Cut")
  wait(1s)
  expect load_in(tab) == 224

  // About 95 cells go. Each has 0.23 kg of cloth, and 2 kg of warm air, or 2.4 kg of cold.
  (entered, left) = ledger_change(tab, () => drag_through(tab, [Pixel(290, 120), Pixel(385, 120)]))
  expect load_in(tab) == 202 and entered == 0 and (left - 190).abs() < 10

  // The scrap stays on the drawing table, and doesn't fly.
  look_after(tab, 100ms)
  expect red_at(tab, Pixel(295, 45)) > 100 and red_at(tab, Pixel(340, 120)) < 70
  tab.click("Fly it")
  look_after(tab, 1s)
  expect red_at(tab, Pixel(330, 65)) < 50 and red_at(tab, Pixel(465, 65)) > 100
  tab.click("Draw")
  (sewn_in, lost) = ledger_change(tab, () => tab.click("Undo"))
  expect load_in(tab) == 224 and (sewn_in - 228).abs() < 10 and lost == 0
}

test "Dye colors the cloth that it crosses, and adds none beyond it" {
  set_time_limit(720s)
  tab = open_festival()
  tab.click("Draw")
  tab.click("Dye")
  tab.click("Blue")
  wait(1s)
  before = instruments_in(tab)
  drag_through(tab, [Pixel(200, 165), Pixel(380, 165)])
  expect instruments_in(tab) == before
  look_after(tab, 100ms)
  (dyed, plain) = (color_at(tab, Pixel(360, 165)), color_at(tab, Pixel(440, 165)))
  expect dyed.b > dyed.r and plain.r > plain.b + 40
  expect color_at(tab, Pixel(240, 165)).b < 80
}

test "a browser with no GPU is told so" {
  expect open_tab("/").is_visible("This page needs WebGPU.")
}

// How much brighter the left is than the same place on the right, where the Teardrop's heat is.
// It goes by green, since the flame's light takes red to the top of its range.
fn glow_gap(tab: BrowserTab) -> Int {
  look_after(tab, 0s)
  color_at(tab, Pixel(350, 175)).g - color_at(tab, Pixel(449, 175)).g
}

test "half a Teardrop that's mirrored glows and lifts on both sides, but Redo brings that back cold" {
  set_time_limit(720s)
  tab = open_festival()
  player.choose(tab, "Teardrop")
  tab.click("Draw")
  tab.click("Cut")
  wait(1s)

  // All that's right of this cut comes loose.
  drag_through(tab, [Pixel(416, 20), Pixel(416, 380)])
  wait(20s)
  half = instruments_in(tab)
  expect (half.meters - 5.0).abs() < 0.5 and (half.lift - 170).abs() < 10
  expect (half.degrees.abs() - 11.0).abs() < 1.0
  (entered, left) = ledger_change(tab, () => tab.click(mirror_button))
  warm = instruments_in(tab)
  expect (warm.meters, warm.mark, warm.degrees) == (half.meters, half.mark, half.degrees)
  expect warm.load == 282 and (warm.lift - 320).abs() < 10
  expect saved_in(tab).flying == shapes.Shape.teardrop.pattern()
  expect is_pilot_flying(tab)

  // Cold, the 504 new cells' air would weigh 1,210 kg.
  expect (entered - (1210 - (warm.lift - half.lift))).abs() < 3 and left == 0
  expect glow_gap(tab).abs() < 15
  tab.click("Undo")
  (entered_cold, _) = ledger_change(tab, () => tab.click("Redo"))
  expect (entered_cold - 1210).abs() < 2 and glow_gap(tab) > 50
  expect load_in(tab) == 282 and instruments_in(tab).lift < 190
}

test "an ear that Mirror adds behind a wall is dark and adds no lift, beside its warm twin" {
  set_time_limit(720s)
  tab = open_festival()
  wait(10s)
  tab.click("Draw")
  tab.click("Cut")
  wait(1s)
  drag_through(tab, [Pixel(415, 100), Pixel(510, 100)])
  drag_through(tab, [Pixel(415, 120), Pixel(510, 120)])
  tab.click("Wall")
  drag_through(tab, [Pixel(300, 128), Pixel(385, 128)])
  wait(100ms)
  lift = instruments_in(tab).lift
  tab.click(mirror_button)

  // The little that it does add is under the wall.
  expect load_in(tab) == 224 and instruments_in(tab).lift < lift + 5
  look_after(tab, 0s)
  expect red_at(tab, Pixel(470, 80)) < red_at(tab, Pixel(330, 80)) - 60
}
