// What each tool and the keyboard's pen look like at the drawing table.
import test_tabs { wait }
import ./instruments { instruments_in, ledger_change, load_in }
import ./picture { Pixel, color_at, drag_through, look_after, red_at }
import ./player { open_festival }

with test_tabs

test "cloth appears where it's drawn, and Undo takes it off again" {
  set_time_limit(720s)
  tab = open_festival()
  tab.click("Draw")
  look_after(tab, 1s)
  (right_cheek, on_spur, tip) = (Pixel(500, 230), Pixel(570, 230), Pixel(590, 230))
  expect red_at(tab, on_spur) < 50
  drag_through(tab, [right_cheek, tip])
  look_after(tab, 100ms)
  expect red_at(tab, on_spur) > 60
  tab.click("Undo")
  look_after(tab, 100ms)
  expect red_at(tab, on_spur) < 50
}

test "the keyboard's pen shows as a ring where it is, until the paper loses the focus" {
  set_time_limit(720s)
  tab = open_festival()
  tab.press("e")
  tab.press("tab")
  for _ in 0..5 { tab.press("shift+left") }
  look_after(tab, 1s)
  (on_ring, in_ring) = (Pixel(228, 321), Pixel(237, 321))
  expect red_at(tab, on_ring) > 150 and red_at(tab, in_ring) < 100
  tab.press("tab")
  look_after(tab, 100ms)
  expect red_at(tab, on_ring) < 100
}

test "a wall shows as a dark line where it's drawn" {
  set_time_limit(720s)
  tab = open_festival()
  tab.press("e")
  tab.click("Wall")
  wait(1s)
  (across_left_brow, on_wall, on_right_brow) =
    ([Pixel(350, 179), Pixel(385, 179)], Pixel(370, 179), Pixel(430, 179))
  drag_through(tab, across_left_brow)
  look_after(tab, 100ms)
  expect red_at(tab, on_wall) < red_at(tab, on_right_brow) - 40
}

test "Cut leaves an ear behind with its air and its weight, and Undo sews on a cold one" {
  set_time_limit(720s)
  tab = open_festival()
  tab.click("Autopilot")
  tab.click("Draw")
  tab.click("Cut")
  wait(1s)
  expect load_in(tab) == 224

  // About 95 cells go. Each has 0.23 kg of cloth, and 2 kg of warm air, or 2.4 kg of cold.
  through_left_ear = [Pixel(290, 120), Pixel(385, 120)]
  (entered, left) = ledger_change(tab, () => drag_through(tab, through_left_ear))
  expect load_in(tab) == 202 and entered == 0 and (left - 190).abs() < 10

  // The scrap stays on the drawing table, and doesn't fly.
  look_after(tab, 100ms)
  (scrap, gap) = (Pixel(295, 45), Pixel(340, 120))
  expect red_at(tab, scrap) > 100 and red_at(tab, gap) < 70
  tab.click("Fly it")
  look_after(tab, 1s)
  (left_ear, right_ear) = (Pixel(330, 65), Pixel(465, 65))
  expect red_at(tab, left_ear) < 50 and red_at(tab, right_ear) > 100
  tab.click("Draw")
  (sewn_in, lost) = ledger_change(tab, () => tab.click("Undo"))
  expect load_in(tab) == 224 and (sewn_in - 228).abs() < 10 and lost == 0
}

test "Dye colors the cloth that it crosses, and adds none beyond it" {
  set_time_limit(720s)
  tab = open_festival()
  tab.click("Draw")
  tab.click("Dye")
  tab.click("Blue")
  wait(1s)
  before = instruments_in(tab)
  from_sky_onto_forehead = [Pixel(200, 165), Pixel(380, 165)]
  drag_through(tab, from_sky_onto_forehead)
  expect instruments_in(tab) == before
  look_after(tab, 100ms)
  (bare_paper, left_forehead, right_forehead) = (Pixel(240, 165), Pixel(360, 165), Pixel(440, 165))
  (dyed, plain) = (color_at(tab, left_forehead), color_at(tab, right_forehead))
  expect dyed.b > dyed.r and plain.r > plain.b + 40
  expect color_at(tab, bare_paper).b < 80
}
