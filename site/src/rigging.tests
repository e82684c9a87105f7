// The balloon's tilt and the flame's lean, as they show in the picture.
import test_tabs { BrowserTab, becomes_true, wait }
import ./instruments { instruments_in }
import ./picture { Pixel, color_at, drag_through, look_after, point_at }
import ./player { open_festival }

with test_tabs

// The row where the gold cloth begins, this many pixels right of the middle.
fn top_of_gold(tab: BrowserTab, offset: Int) -> Int {
  for y in 0..120 {
    color = color_at(tab, Pixel(400 + offset, y))
    if color.r > color.b + 70 { return y }
  }

  panic("there's no gold cloth at {offset}")
}

// The rows that the flame's tip reaches, on the raft and in a lopsided balloon's flight.
const tip_on_raft = 266
const tip_in_flight = 262

// How far right of the middle the flame is in this row. It's the brightest place within 25 pixels.
fn flame_offset(tab: BrowserTab, row: Int) -> Int {
  List.filled_by(51, x => x - 25).max_by(offset => {
    color = color_at(tab, Pixel(400 + offset, row))
    color.r + color.g + color.b
  }) else panic("there are columns")
}

test "a lopsided balloon is drawn at the tilt that's read out, and level at the drawing table" {
  set_time_limit(720s)
  side = each(1, -1)
  tab = open_festival()
  tab.click("Draw")
  tab.click("Clear")
  wait(1s)

  // Its crown is flat, and all of its lift is to one side.
  outline = [Pixel(385, 330), Pixel(385, 70), Pixel(580, 70), Pixel(580, 230), Pixel(410, 330)]
  drag_through(tab, outline.map(at => Pixel(400 + side * (at.x - 400), at.y)))
  tab.click("Fly it")
  look_after(tab, 20s)
  degrees = F64(-side) * instruments_in(tab).degrees
  rise = top_of_gold(tab, -side * 55) - top_of_gold(tab, side * 25)
  expect degrees > 12.0 and ((F64(rise) / 80.0).atan().to_degrees() - degrees).abs() < 2.0

  // The burner leans with the basket.
  tab.key_down("space")
  look_after(tab, 200ms)
  expect 6 < -side * flame_offset(tab, tip_in_flight) < 14
  tab.click("Draw")
  look_after(tab, 1s)
  expect (top_of_gold(tab, side * 40) - top_of_gold(tab, side * 140)).abs() <= 1
}

test "half a Whale that's left unlit reads level and is drawn upright, until it's lit again" {
  set_time_limit(720s)
  tab = open_festival()
  tab.click("Balloons")
  tab.click("Whale")
  tab.click("Draw")
  tab.click("Cut")
  wait(1s)

  // All that's left of this cut comes loose.
  down_left_of_collar = [Pixel(356, 20), Pixel(356, 380)]
  drag_through(tab, down_left_of_collar)
  tab.click("Fly it")
  wait(30s)
  expect instruments_in(tab).degrees < 0.0
  tab.click("Autopilot")
  wait(60s)
  expect instruments_in(tab).degrees == 0.0

  // The burner stands on the basket, and the tip of its flame shows against the sky.
  tab.key_down("space")
  look_after(tab, 200ms)
  tab.key_up("space")
  expect flame_offset(tab, tip_on_raft).abs() <= 4
  tab.click("Autopilot")
  expect becomes_true(30s, () => instruments_in(tab).degrees < 0.0)
}

test "the flame is drawn leaning the way that it's pointed" {
  set_time_limit(720s)
  tab = open_festival()
  tab.click("Draw")
  tab.click("Clear")
  tab.click("Fly it")

  // On a bare collar, the flame's tip shows against the sky.
  tab.key_down("space")
  look_after(tab, 1s)
  expect flame_offset(tab, tip_on_raft).abs() <= 4
  tab.key_down("left")
  look_after(tab, 100ms)
  expect flame_offset(tab, tip_on_raft) < -8
  tab.key_up("left")
  sky_on_the_right = Pixel(700, 300)
  point_at(tab, sky_on_the_right)
  tab.pointer_down()
  look_after(tab, 100ms)
  expect flame_offset(tab, tip_on_raft) > 8
}
