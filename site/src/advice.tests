// The advice as the page shows it. readings.tests has the rules for which is given.
import test_tabs { becomes_true, wait }
import ./instruments { instruments_in }
import ./picture { Pixel, drag_through }
import ./player { open_festival }

with test_tabs

test "the advice for the Whale's low tail names the vent on its other side" {
  set_time_limit(720s)
  tab = open_festival()
  tab.click("Balloons")
  tab.click("Whale")
  expect becomes_true(60s, () => tab.is_visible("The right side is low. Open the left vent."))
  expect instruments_in(tab).degrees > 0.0
}

test "a first drawing that hangs low on one side is told to draw a vent on the other" {
  set_time_limit(720s)
  tab = open_festival()
  tab.click("Draw")
  tab.click("Clear")
  wait(1s)

  // This is a box on the collar, with a lobe high on its right.
  outline = [
    Pixel(400, 330), Pixel(300, 310), Pixel(300, 110), Pixel(570, 110), Pixel(570, 220),
    Pixel(500, 220), Pixel(500, 310), Pixel(400, 330),
  ]
  drag_through(tab, outline)
  tab.click("Fly it")
  expect becomes_true(
    60s,
    () => tab.is_visible("The left side is low. Draw a vent high on the right."),
  )
}

test "a Teardrop that's walled off is told that it isn't lifting, until Burn is let go" {
  set_time_limit(720s)
  tab = open_festival()
  tab.click("Autopilot")
  tab.click("Balloons")
  tab.click("Teardrop")
  tab.click("Draw")
  tab.click("Wall")
  wait(1s)
  across_the_neck = [Pixel(280, 312), Pixel(520, 312)]
  drag_through(tab, across_the_neck)
  tab.click("Fly it")

  // Any sooner, the warmth that's left above the wall could help it to hop off the raft.
  wait(20s)
  tab.hover("Burn")
  tab.pointer_down()
  wait(29s)
  expect tab.is_visible("Burn, and wait: the lift comes late.")
  wait(2s)
  expect tab.is_visible(
    "It isn't lifting. Redraw it with a wider way for the heat, or less cloth that stays cold."
  )
  tab.pointer_up()
  wait(200ms)
  expect tab.is_visible("Burn, and wait: the lift comes late.")
}
