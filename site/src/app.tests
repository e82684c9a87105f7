import test_tabs { BrowserTab, becomes_true, css, open_tab, wait }
import ./controls { Controls }
import ./instruments { instruments_in, ledger_change, ledger_in, load_in }
import ./player {
  close_hangar, hands_in, is_pilot_flying, keep_flying_as, mirror_button, open_festival,
  open_hangar, saved_in,
}
import ./shapes

with test_tabs

// Drawing in software is slow, so it's only on for the frames that a test looks at.
fn look_after(tab: BrowserTab, time: Duration) {
  tab.set_gpu_drawing(false)
  wait(time)
  tab.set_gpu_drawing(true)
  wait(200ms)
}

fn red_at(tab: BrowserTab, x: F64, y: F64) -> Int { tab.color_at(css("canvas"), x, y).r }

test "the balloon glows over its basket, and shows in the lake" {
  set_time_limit(720s)
  tab = open_festival()
  look_after(tab, 1s)
  (cheek, eye, between_ears) =
    (red_at(tab, 340.0, 195.0), red_at(tab, 363.0, 186.0), red_at(tab, 400.0, 70.0))
  expect cheek > 170 and eye < cheek - 50 and between_ears < 80
  (flame, basket, reflection) =
    (red_at(tab, 400.0, 318.0), red_at(tab, 400.0, 360.0), red_at(tab, 400.0, 425.0))
  expect flame > 230 and basket > 100 and reflection > 130
}

test "the lake is a darker copy of the sky" {
  set_time_limit(720s)
  tab = open_festival()
  look_after(tab, 100ms)
  sky = tab.color_at(css("canvas"), 230.0, 200.0)
  water = tab.color_at(css("canvas"), 230.0, 420.0)
  expect sky.b > sky.r and sky.b > water.b > 25
}

test "cloth appears where it's drawn, and Undo takes it off again" {
  set_time_limit(720s)
  tab = open_festival()
  tab.click("Draw")
  look_after(tab, 1s)
  expect red_at(tab, 570.0, 230.0) < 50
  tab.point_at(css("canvas"), 500.0, 230.0)
  tab.pointer_down()
  tab.point_at(css("canvas"), 590.0, 230.0)
  tab.pointer_up()
  look_after(tab, 100ms)
  expect red_at(tab, 570.0, 230.0) > 60
  tab.click("Undo")
  look_after(tab, 100ms)
  expect red_at(tab, 570.0, 230.0) < 50
}

test "the keyboard's pen shows as a ring where it is, until the paper loses the focus" {
  set_time_limit(720s)
  tab = open_festival()
  tab.press("e")
  tab.press("tab")
  for _ in 0..5 { tab.press("shift+left") }
  look_after(tab, 1s)
  expect red_at(tab, 228.0, 321.0) > 150 and red_at(tab, 237.0, 321.0) < 100
  tab.press("tab")
  look_after(tab, 100ms)
  expect red_at(tab, 228.0, 321.0) < 100
}

test "holding Space takes over from the pilot, pushes air out, and lifts the balloon later" {
  set_time_limit(720s)
  tab = open_festival()
  tab.key_down("space")
  wait(3s)
  tab.key_up("space")
  expect not is_pilot_flying(tab)
  air = ledger_in(tab)
  expect air.left > air.entered + 60 and air.at_first + air.entered - air.left == air.inside
  expect instruments_in(tab).meters < 2.0
  wait(5s)
  expect instruments_in(tab).meters > 4.0
}

test "a vent button works beside the flame, and letting it go leaves the flame burning" {
  set_time_limit(720s)
  by_touch = each(false, true)
  tab = open_festival()
  if by_touch {
    tab.finger_down(css("canvas"), 400.0, 100.0, finger: 1)
    tab.finger_down("Left vent", 20.0, 20.0, finger: 2)
  } else {
    tab.key_down("space")
    tab.hover("Left vent")
    tab.pointer_down()
  }

  look_after(tab, 4800ms)
  expect instruments_in(tab).lift > 350
  expect hands_in(tab) == Controls { is_burning: true, pulls_left: true }.summary()

  // An open vent shows the bare heat, which is nearly white.
  expect tab.color_at(css("canvas"), 343.0, 146.0).b > 200
  if by_touch { tab.finger_up(finger: 2) } else { tab.pointer_up() }
  wait(200ms)
  expect hands_in(tab) == Controls { is_burning: true }.summary()
  expect tab.color_at(css("canvas"), 343.0, 144.0).b < 160 and red_at(tab, 400.0, 286.0) > 230
}

test "a mouse that only crosses a vent button lets go of nothing" {
  set_time_limit(720s)
  tab = open_festival()
  tab.hover("Left vent")
  tab.key_down("space")
  tab.key_down("left")
  tab.point_at(css("canvas"), 500.0, 300.0)
  wait(5s)
  expect instruments_in(tab).lift > 350
  expect hands_in(tab) == Controls { is_burning: true, lean: -0.8 }.summary()
}

test "left alone it sits on the raft, and touching the sky lights it" {
  set_time_limit(720s)
  tab = open_festival()
  tab.click("Autopilot")
  look_after(tab, 1s)
  shown = instruments_in(tab)
  expect (shown.meters, shown.mark, shown.load, shown.degrees, shown.hovers)
    == (0.0, 5, 224, 0.0, 0)
  expect tab.is_visible("Burn, and wait: the lift comes late.")
  dark = red_at(tab, 340.0, 195.0)
  tab.point_at(css("canvas"), 400.0, 100.0)
  tab.pointer_down()
  look_after(tab, 300ms)
  expect red_at(tab, 340.0, 195.0) > dark + 40

  // This is the outermost light of the mark's upper row.
  expect tab.color_at(css("canvas"), 198.0, 287.0).b > 150
}

test "the pilot's hover moves the mark, lights the other balloons and sets off fireworks" {
  set_time_limit(720s)
  tab = open_festival()
  expect becomes_true(16s, () => instruments_in(tab).mark == 9)
  look_after(tab, 1s)
  (heart, fox) = (red_at(tab, 85.0, 272.0), red_at(tab, 700.0, 290.0))
  expect heart > 180 and fox > 180
  across_the_burst = List.filled_by(24, x => tab.color_at(css("canvas"), 140.0 + F64(x), 177.0).b)
  expect across_the_burst.any(blue => blue > 200)
}

test "the octopus's warm crown glows, its cold arms droop, and its vents open" {
  set_time_limit(720s)
  tab = open_festival()
  tab.click("Autopilot")
  tab.click("Balloons")
  tab.click("Octopus")
  look_after(tab, 100ms)
  (crown, neck, arm_tip) =
    (red_at(tab, 400.0, 50.0), red_at(tab, 400.0, 260.0), red_at(tab, 242.0, 150.0))
  expect crown > neck + 60
  wait(10s)
  tab.key_down("a")
  look_after(tab, 100ms)
  expect red_at(tab, 242.0, 150.0) < arm_tip - 40
  (left_vent, right_vent) = (red_at(tab, 353.0, 60.0), red_at(tab, 447.0, 60.0))
  expect left_vent > right_vent + 60
}

fn is_violet(tab: BrowserTab, x: F64, y: F64) -> Bool {
  color = tab.color_at(css("canvas"), x, y)
  color.r > color.g + 20 and color.b > color.g + 45
}

test "a cold octopus lies on the lake, and its basket and flame stay in sight" {
  set_time_limit(720s)
  tab = open_festival()
  tab.click("Autopilot")
  tab.click("Balloons")
  tab.click("Octopus")
  wait(120s)

  // A short burn lights the cloth before it can lift it. The waterline is at 381.
  tab.key_down("space")
  look_after(tab, 500ms)
  expect is_violet(tab, 330.0, 368.0) and not is_violet(tab, 150.0, 420.0)
  expect red_at(tab, 330.0, 398.0) < 60
  basket = tab.color_at(css("canvas"), 400.0, 366.0)
  expect basket.r > 140 and basket.b < 90 and red_at(tab, 400.0, 318.0) > 230
}

// Whether there's cloth at each of these points, which shows by how a short burn lights it.
fn find_cloth(tab: BrowserTab, points: [(F64, F64)]) -> List<Bool> {
  look_after(tab, 100ms)
  unlit = points.map(((x, y)) => red_at(tab, x, y))
  tab.key_down("space")
  look_after(tab, 100ms)
  tab.key_up("space")
  List.filled_by(points.size, i => red_at(tab, points[i].0, points[i].1) > unlit[i] + 12)
}

test "left unlit, ears and tails lie on the lake, and the pilot stands them up again" {
  set_time_limit(720s)
  (name, tip_on_lake, top_in_flight) = each(
    ("Rabbit", (275.0, 375.0), (335.0, 55.0)),
    ("Fox", (545.0, 373.0), (350.0, 60.0)),
    ("Whale", (560.0, 373.0), (400.0, 110.0)),
  )
  tab = open_festival()
  tab.click("Autopilot")
  tab.click("Balloons")
  tab.click(name)
  wait(180s)

  // The top of the collar is at 277, and the waterline at 381. The flame's glow is left out.
  over_the_collar = List
    .filled_by(25, i => (280.0 + 10.0 * F64(i), 262.0))
    .filter(point => (point.0 - 400.0).abs() > 45.0)
  found = find_cloth(tab, over_the_collar + [tip_on_lake])
  expect found.count(is_cloth => is_cloth) == 1 and found.last() == true
  basket = tab.color_at(css("canvas"), 400.0, 366.0)
  expect basket.r > 140 and basket.b < 90 and red_at(tab, 400.0, 330.0) > 230
  tab.click("Autopilot")
  look_after(tab, 30s)
  top = tab.color_at(css("canvas"), top_in_flight.0, top_in_flight.1)
  expect max(top.r, top.b) > 140
}

test "a wall shows as a dark line where it's drawn" {
  set_time_limit(720s)
  tab = open_festival()
  tab.press("e")
  tab.click("Wall")
  wait(1s)
  tab.point_at(css("canvas"), 350.0, 179.0)
  tab.pointer_down()
  tab.point_at(css("canvas"), 385.0, 179.0)
  tab.pointer_up()
  look_after(tab, 100ms)
  expect red_at(tab, 370.0, 179.0) < red_at(tab, 430.0, 179.0) - 40
}

test "an ear that's walled off goes dark and droops, while the other glows and stands" {
  set_time_limit(720s)
  tab = open_festival()
  wait(10s)
  tab.click("Draw")
  tab.click("Wall")
  expect tab.is_visible("Walls steer the hot air. A sealed pocket cools and goes limp.")
  wait(1s)
  tab.point_at(css("canvas"), 300.0, 128.0)
  tab.pointer_down()
  tab.point_at(css("canvas"), 385.0, 128.0)
  tab.pointer_up()
  tab.click("Fly it")
  look_after(tab, 1s)
  expect red_at(tab, 340.0, 60.0) > 130 and red_at(tab, 460.0, 60.0) > 130
  look_after(tab, 118s)

  // The pilot may be between burns, so the flame is lit to see them by.
  tab.key_down("space")
  look_after(tab, 100ms)
  tab.key_up("space")
  expect red_at(tab, 340.0, 60.0) < 60 and red_at(tab, 460.0, 60.0) > 130

  // The ear is about 90 pixels long, and hangs in front of a cheek that's as bright as the other.
  for (x, y) in [(349.0, 142.0), (341.0, 160.0), (338.0, 180.0), (332.0, 190.0)] {
    expect red_at(tab, x, y) < 170 and red_at(tab, 794.0 - x, y) > 200
  }

  // The drawing table shows the fallen ear flat again, where its color can be read.
  tab.click("Draw")
  look_after(tab, 3s)
  expect red_at(tab, 330.0, 80.0) < red_at(tab, 470.0, 80.0) - 60
}

test "the advice for the Whale's low tail names the vent on its other side" {
  set_time_limit(720s)
  tab = open_festival()
  tab.click("Balloons")
  tab.click("Whale")
  expect becomes_true(60s, () => tab.is_visible("The right side is low. Open the left vent."))
  expect instruments_in(tab).degrees > 0.0
}

test "a first drawing that hangs low on one side is told to draw a vent on the other" {
  set_time_limit(720s)
  tab = open_festival()
  tab.click("Draw")
  tab.click("Clear")
  wait(1s)
  tab.point_at(css("canvas"), 400.0, 330.0)
  tab.pointer_down()
  for (x, y) in [
    (300.0, 310.0), (300.0, 110.0), (570.0, 110.0), (570.0, 220.0), (500.0, 220.0), (500.0, 310.0),
    (400.0, 330.0),
  ] {
    tab.point_at(css("canvas"), x, y)
  }

  tab.pointer_up()
  tab.click("Fly it")
  expect becomes_true(
    60s,
    () => tab.is_visible("The left side is low. Draw a vent high on the right."),
  )
}

fn stroke_through(tab: BrowserTab, points: [(F64, F64)]) {
  for index, (x, y) in points {
    tab.point_at(css("canvas"), x, y)
    if index == 0 { tab.pointer_down() }
  }

  tab.pointer_up()
}

test "a Teardrop that's walled off is told that it isn't lifting, until Burn is let go" {
  set_time_limit(720s)
  tab = open_festival()
  tab.click("Autopilot")
  tab.click("Balloons")
  tab.click("Teardrop")
  tab.click("Draw")
  tab.click("Wall")
  wait(1s)
  stroke_through(tab, [(280.0, 312.0), (520.0, 312.0)])
  tab.click("Fly it")

  // Any sooner, the warmth that's left above the wall could help it to hop off the raft.
  wait(20s)
  tab.hover("Burn")
  tab.pointer_down()
  wait(29s)
  expect tab.is_visible("Burn, and wait: the lift comes late.")
  wait(2s)
  expect tab.is_visible(
    "It isn't lifting. Redraw it with a wider way for the heat, or less cloth that stays cold."
  )
  tab.pointer_up()
  wait(200ms)
  expect tab.is_visible("Burn, and wait: the lift comes late.")
}

// Where the top of the gold cloth is, in this column of the picture.
fn top_of_gold(tab: BrowserTab, x: F64) -> F64 {
  for y in 0..120 {
    color = tab.color_at(css("canvas"), x, F64(y))
    if color.r > color.b + 70 { return F64(y) }
  }

  panic("there's no gold cloth at {x}")
}

// The column of the picture that's brightest in this row, within 25 pixels of the middle.
fn brightest_at(tab: BrowserTab, y: F64) -> F64 {
  columns = List.filled_by(51, x => 375.0 + F64(x))
  columns.max_by(x => {
    color = tab.color_at(css("canvas"), x, y)
    color.r + color.g + color.b
  }) else panic("there are columns")
}

test "a lopsided balloon is drawn at the tilt that's read out, and level at the drawing table" {
  set_time_limit(720s)
  side = each(1.0, -1.0)
  tab = open_festival()
  tab.click("Draw")
  tab.click("Clear")
  wait(1s)

  // Its crown is flat, and all of its lift is to one side.
  outline = [(-15.0, 330.0), (-15.0, 70.0), (180.0, 70.0), (180.0, 230.0), (10.0, 330.0)]
  stroke_through(tab, outline.map(((x, y)) => (400.0 + side * x, y)))
  tab.click("Fly it")
  look_after(tab, 20s)
  degrees = -side * instruments_in(tab).degrees
  rise = top_of_gold(tab, 400.0 - side * 55.0) - top_of_gold(tab, 400.0 + side * 25.0)
  expect degrees > 12.0 and ((rise / 80.0).atan().to_degrees() - degrees).abs() < 2.0

  // The burner leans with the basket.
  tab.key_down("space")
  look_after(tab, 200ms)
  expect 6.0 < side * (400.0 - brightest_at(tab, 262.0)) < 14.0
  tab.click("Draw")
  look_after(tab, 1s)
  expect (top_of_gold(tab, 400.0 + side * 40.0) - top_of_gold(tab, 400.0 + side * 140.0)).abs()
    <= 1.0
}

test "half a Whale that's left unlit reads level and is drawn upright, until it's lit again" {
  set_time_limit(720s)
  tab = open_festival()
  tab.click("Balloons")
  tab.click("Whale")
  tab.click("Draw")
  tab.click("Cut")
  wait(1s)

  // All that's left of this cut comes loose.
  stroke_through(tab, [(356.0, 20.0), (356.0, 380.0)])
  tab.click("Fly it")
  wait(30s)
  expect instruments_in(tab).degrees < 0.0
  tab.click("Autopilot")
  wait(60s)
  expect instruments_in(tab).degrees == 0.0

  // The burner stands on the basket, and the tip of its flame shows against the sky.
  tab.key_down("space")
  look_after(tab, 200ms)
  tab.key_up("space")
  expect (brightest_at(tab, 266.0) - 400.0).abs() <= 4.0
  tab.click("Autopilot")
  expect becomes_true(30s, () => instruments_in(tab).degrees < 0.0)
}

test "the flame is drawn leaning the way that it's pointed" {
  set_time_limit(720s)
  tab = open_festival()
  tab.click("Draw")
  tab.click("Clear")
  tab.click("Fly it")

  // On a bare collar, the flame's tip shows against the sky.
  tab.key_down("space")
  look_after(tab, 1s)
  expect (brightest_at(tab, 266.0) - 400.0).abs() <= 4.0
  tab.key_down("left")
  look_after(tab, 100ms)
  expect brightest_at(tab, 266.0) < 392.0
  tab.key_up("left")
  tab.point_at(css("canvas"), 700.0, 300.0)
  tab.pointer_down()
  look_after(tab, 100ms)
  expect brightest_at(tab, 266.0) > 408.0
}

test "Cut leaves an ear behind with its air and its weight, and Undo sews on a cold one" {
  set_time_limit(720s)
  tab = open_festival()
  tab.click("Autopilot")
  tab.click("Draw")
  tab.click("Cut")
  wait(1s)
  expect load_in(tab) == 224

  // About 95 cells go. Each has 0.23 kg of cloth, and 2 kg of warm air, or 2.4 kg of cold.
  (entered, left) = ledger_change(tab, () => stroke_through(tab, [(290.0, 120.0), (385.0, 120.0)]))
  expect load_in(tab) == 202 and entered == 0 and (left - 190).abs() < 10

  // The scrap stays on the drawing table, and doesn't fly.
  look_after(tab, 100ms)
  expect red_at(tab, 295.0, 45.0) > 100 and red_at(tab, 340.0, 120.0) < 70
  tab.click("Fly it")
  look_after(tab, 1s)
  expect red_at(tab, 330.0, 65.0) < 50 and red_at(tab, 465.0, 65.0) > 100
  tab.click("Draw")
  (sewn_in, lost) = ledger_change(tab, () => tab.click("Undo"))
  expect load_in(tab) == 224 and (sewn_in - 228).abs() < 10 and lost == 0
}

test "Dye colors the cloth that it crosses, and adds none beyond it" {
  set_time_limit(720s)
  tab = open_festival()
  tab.click("Draw")
  tab.click("Dye")
  tab.click("Blue")
  wait(1s)
  before = instruments_in(tab)
  stroke_through(tab, [(200.0, 165.0), (380.0, 165.0)])
  expect instruments_in(tab) == before
  look_after(tab, 100ms)
  (dyed, plain) =
    (tab.color_at(css("canvas"), 360.0, 165.0), tab.color_at(css("canvas"), 440.0, 165.0))
  expect dyed.b > dyed.r and plain.r > plain.b + 40
  expect tab.color_at(css("canvas"), 240.0, 165.0).b < 80
}

// The strongest color in the middle of each of the three places for a kept balloon.
fn colors_on_shore(tab: BrowserTab) -> List<Text> {
  look_after(tab, 100ms)
  [(516.0, 259.0), (279.0, 275.0), (232.0, 174.0)].map(((x, y)) => {
    color = tab.color_at(css("canvas"), x, y)
    if max(color.r, color.b) < 125 {
      "dark"
    } else if color.b > color.r and color.g > color.r {
      "blue"
    } else if color.b > color.g {
      "violet"
    } else {
      "warm"
    }
  })
}

test "the three latest kept glow on the far shore in their own colors, for as long as they're kept" {
  set_time_limit(720s)
  tab = open_festival()
  expect colors_on_shore(tab) == ["dark", "dark", "dark"]
  for name in ["Heart", "Octopus", "Fox", "Whale"] {
    player.choose(tab, name)
    keep_flying_as(tab, name)
  }

  player.choose(tab, "Rabbit")
  tab.reload()
  expect colors_on_shore(tab) == ["blue", "warm", "violet"]
  open_hangar(tab)
  for name in ["Whale", "Heart"] {
    tab.click("Delete {name}")
    tab.click("Delete")
  }

  close_hangar(tab)
  expect colors_on_shore(tab) == ["warm", "violet", "dark"]
}

test "a browser with no GPU is told so" {
  expect open_tab("/").is_visible("This page needs WebGPU.")
}

// How much brighter the left is than the same place on the right, where the Teardrop's heat is.
// It goes by green, since the flame's light takes red to the top of its range.
fn glow_gap(tab: BrowserTab) -> Int {
  look_after(tab, 0s)
  tab.color_at(css("canvas"), 350.0, 175.0).g - tab.color_at(css("canvas"), 449.0, 175.0).g
}

test "half a Teardrop that's mirrored glows and lifts on both sides, but Redo brings that back cold" {
  set_time_limit(720s)
  tab = open_festival()
  player.choose(tab, "Teardrop")
  tab.click("Draw")
  tab.click("Cut")
  wait(1s)

  // All that's right of this cut comes loose.
  stroke_through(tab, [(416.0, 20.0), (416.0, 380.0)])
  wait(20s)
  half = instruments_in(tab)
  expect (half.meters - 5.0).abs() < 0.5 and (half.lift - 170).abs() < 10
  expect (half.degrees.abs() - 11.0).abs() < 1.0
  (entered, left) = ledger_change(tab, () => tab.click(mirror_button))
  warm = instruments_in(tab)
  expect (warm.meters, warm.mark, warm.degrees) == (half.meters, half.mark, half.degrees)
  expect warm.load == 282 and (warm.lift - 320).abs() < 10
  expect saved_in(tab).flying == shapes.Shape.teardrop.pattern()
  expect is_pilot_flying(tab)

  // Cold, the 504 new cells' air would weigh 1,210 kg.
  expect (entered - (1210 - (warm.lift - half.lift))).abs() < 3 and left == 0
  expect glow_gap(tab).abs() < 15
  tab.click("Undo")
  (entered_cold, _) = ledger_change(tab, () => tab.click("Redo"))
  expect (entered_cold - 1210).abs() < 2 and glow_gap(tab) > 50
  expect load_in(tab) == 282 and instruments_in(tab).lift < 190
}

test "an ear that Mirror adds behind a wall is dark and adds no lift, beside its warm twin" {
  set_time_limit(720s)
  tab = open_festival()
  wait(10s)
  tab.click("Draw")
  tab.click("Cut")
  wait(1s)
  stroke_through(tab, [(415.0, 100.0), (510.0, 100.0)])
  stroke_through(tab, [(415.0, 120.0), (510.0, 120.0)])
  tab.click("Wall")
  stroke_through(tab, [(300.0, 128.0), (385.0, 128.0)])
  wait(100ms)
  lift = instruments_in(tab).lift
  tab.click(mirror_button)

  // The little that it does add is under the wall.
  expect load_in(tab) == 224 and instruments_in(tab).lift < lift + 5
  look_after(tab, 0s)
  expect red_at(tab, 470.0, 80.0) < red_at(tab, 330.0, 80.0) - 60
}
