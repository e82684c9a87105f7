// The cloth in the picture, which glows and stands where it's warm, and droops where it's cold.
import test_tabs { BrowserTab, wait }
import ./picture {
  Pixel, across_left_ear, color_at, drag_through, left_ear_on_paper, look_after, red_at,
  right_ear_on_paper,
}
import ./player { open_festival }

with test_tabs

test "the octopus's warm crown glows, its cold arms droop, and its vents open" {
  set_time_limit(720s)
  tab = open_festival()
  tab.click("Autopilot")
  tab.click("Balloons")
  tab.click("Octopus")
  look_after(tab, 100ms)
  (crown, neck, arm_tip) = (Pixel(400, 50), Pixel(400, 260), Pixel(242, 150))
  expect red_at(tab, crown) > red_at(tab, neck) + 60
  raised = red_at(tab, arm_tip)
  wait(10s)
  tab.key_down("a")
  look_after(tab, 100ms)
  expect red_at(tab, arm_tip) < raised - 40
  (left_vent, right_vent) = (Pixel(353, 60), Pixel(447, 60))
  expect red_at(tab, left_vent) > red_at(tab, right_vent) + 60
}

fn is_violet(tab: BrowserTab, at: Pixel) -> Bool {
  color = color_at(tab, at)
  color.r > color.g + 20 and color.b > color.g + 45
}

// The basket is brown, where it sits on the raft.
fn is_basket_in_sight(tab: BrowserTab) -> Bool {
  basket = color_at(tab, Pixel(400, 366))
  basket.r > 140 and basket.b < 90
}

test "a cold octopus lies on the lake, and its basket and flame stay in sight" {
  set_time_limit(720s)
  tab = open_festival()
  tab.click("Autopilot")
  tab.click("Balloons")
  tab.click("Octopus")
  wait(120s)

  // A short burn lights the cloth before it can lift it.
  tab.key_down("space")
  look_after(tab, 500ms)
  (heap, under_the_heap, open_water, flame) =
    (Pixel(330, 368), Pixel(330, 398), Pixel(150, 420), Pixel(400, 318))
  expect is_violet(tab, heap) and not is_violet(tab, open_water)
  expect red_at(tab, under_the_heap) < 60
  expect is_basket_in_sight(tab) and red_at(tab, flame) > 230
}

// Whether there's cloth at each of these points, which shows by how a short burn lights it.
fn find_cloth(tab: BrowserTab, points: [Pixel]) -> List<Bool> {
  look_after(tab, 100ms)
  unlit = points.map(at => red_at(tab, at))
  tab.key_down("space")
  look_after(tab, 100ms)
  tab.key_up("space")
  List.filled_by(points.size, i => red_at(tab, points[i]) > unlit[i] + 12)
}

test "left unlit, ears and tails lie on the lake, and the pilot stands them up again" {
  set_time_limit(720s)
  (name, tip_on_lake, top_in_flight) = each(
    ("Rabbit", Pixel(275, 375), Pixel(335, 55)),
    ("Fox", Pixel(545, 373), Pixel(350, 60)),
    ("Whale", Pixel(560, 373), Pixel(400, 110)),
  )
  tab = open_festival()
  tab.click("Autopilot")
  tab.click("Balloons")
  tab.click(name)
  wait(180s)

  // This row is just over a meter above the collar. The flame's glow is left out of it.
  over_the_collar =
    List.filled_by(25, i => Pixel(280 + 10 * i, 262)).filter(at => (at.x - 400).abs() > 45)
  found = find_cloth(tab, over_the_collar + [tip_on_lake])
  expect found.count(is_cloth => is_cloth) == 1 and found.last() == true
  foot_of_flame = Pixel(400, 330)
  expect is_basket_in_sight(tab) and red_at(tab, foot_of_flame) > 230
  tab.click("Autopilot")
  look_after(tab, 30s)
  top = color_at(tab, top_in_flight)
  expect max(top.r, top.b) > 140
}

test "an ear that's walled off goes dark and droops, while the other glows and stands" {
  set_time_limit(720s)
  tab = open_festival()
  wait(10s)
  tab.click("Draw")
  tab.click("Wall")
  expect tab.is_visible("Walls steer the hot air. A sealed pocket cools and goes limp.")
  wait(1s)
  drag_through(tab, across_left_ear)
  tab.click("Fly it")
  look_after(tab, 1s)
  (left_ear, right_ear) = (Pixel(340, 60), Pixel(460, 60))
  expect red_at(tab, left_ear) > 130 and red_at(tab, right_ear) > 130
  look_after(tab, 118s)

  // The pilot may be between burns, so the flame is lit to see them by.
  tab.key_down("space")
  look_after(tab, 100ms)
  tab.key_up("space")
  expect red_at(tab, left_ear) < 60 and red_at(tab, right_ear) > 130

  // The ear is about 90 pixels long, and hangs in front of a cheek that's as bright as the other.
  along_fallen_ear = [Pixel(349, 142), Pixel(341, 160), Pixel(338, 180), Pixel(332, 190)]
  for at in along_fallen_ear {
    on_other_cheek = Pixel(794 - at.x, at.y)
    expect red_at(tab, at) < 170 and red_at(tab, on_other_cheek) > 200
  }

  // The drawing table shows the fallen ear flat again, where its color can be read.
  tab.click("Draw")
  look_after(tab, 3s)
  expect red_at(tab, left_ear_on_paper) < red_at(tab, right_ear_on_paper) - 60
}
