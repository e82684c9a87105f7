// The Mirror button. world.tests has what mirroring does to the air.
import json
import shading { vec2 }
import test_tabs { BrowserTab, wait }
import ./helpers
import ./instruments { instruments_in, ledger_change, ledger_in, load_in }
import ./pattern
import ./picture {
  Pixel, across_left_ear, color_at, drag_through, left_ear_on_paper, look_after, red_at,
  right_ear_on_paper,
}
import ./player {
  Saved, choose, dab, draw_through, draw_to, drawing_in, fly_kept, is_pilot_flying, keep_flying_as,
  mirror_button, open_festival, open_table, patch_in, saved_in, stroke,
}
import ./shapes { Shape }

with test_tabs

test "Mirror gives the Whale two spouts and takes its tail and the Fox's, as one step for Undo" {
  (shape, before, after) = each((Shape.whale, 265, 282), (Shape.fox, 271, 236))
  tab = open_table()
  choose(tab, shape.label)
  expect load_in(tab) == before and patch_in(tab, 48, 14).part == :cloth
  tab.click(mirror_button)
  mirrored = drawing_in(tab)
  expect load_in(tab) == after and patch_in(tab, 48, 14).part == :empty
  if shape == :whale {
    expect [20, 35].all(
      column => patch_in(tab, column, 8) == pattern.Patch { part: :cloth, dye: :green }
    )
  }

  tab.click("Undo")
  expect load_in(tab) == before and drawing_in(tab) == shape.pattern()
  tab.click("Redo")
  expect load_in(tab) == after and drawing_in(tab) == mirrored
}

test "Mirror copies a cheek's vent and spot over the other's, and moves no air" {
  tab = open_table()
  dab(tab, "Vent", vec2(20.5, 34.5))
  tab.click("Green")
  dab(tab, "Dye", vec2(18.5, 28.5))
  tab.click("Blue")
  dab(tab, "Dye", vec2(35.5, 33.5))
  ledger = ledger_in(tab)
  expect patch_in(tab, 35, 33).dye == :blue and patch_in(tab, 35, 34).part == :cloth
  tab.click(mirror_button)
  expect [20, 35].all(column => patch_in(tab, column, 34).part == :vent)
  expect [18, 37].all(column => patch_in(tab, column, 28).dye == :green)
  expect drawing_in(tab).patches.all(patch => patch.dye != :blue)
  expect ledger_in(tab) == ledger
}

test "on halves that match, Mirror leaves Your drawing, Undo and Redo as they were" {
  tab = open_table()
  draw_to(tab, vec2(4, 42))
  own = drawing_in(tab)
  tab.reload()
  tab.click("Draw")
  choose(tab, "Heart")
  choose(tab, "Fox")
  tab.click("Undo")
  before = instruments_in(tab)
  tab.click(mirror_button)
  expect instruments_in(tab) == before and drawing_in(tab) == Shape.heart.pattern()
  expect saved_in(tab).own == own and tab.is_enabled("Redo")
  tab.click("Undo")
  expect drawing_in(tab) == own and tab.is_disabled("Undo")
}

test "a kept balloon that Mirror changes becomes Your drawing, and is still kept as it was" {
  set_time_limit(240s)
  tab = open_table()
  choose(tab, "Whale")
  keep_flying_as(tab, "Moby")
  fly_kept(tab, "Moby")
  tab.click(mirror_button)
  tab.reload()
  expect load_in(tab) == 282 and saved_in(tab).own == drawing_in(tab)
  keep_flying_as(tab, "Twin")
  fly_kept(tab, "Moby")
  expect drawing_in(tab) == Shape.whale.pattern()

  // One whose halves match already isn't changed, so it doesn't become Your drawing.
  stroke(tab, "Dye", ["shift+up", "shift+left"])
  dyed = drawing_in(tab)
  fly_kept(tab, "Twin")
  tab.click(mirror_button)
  expect load_in(tab) == 282 and saved_in(tab).own == dyed
}

test "a Mirror that makes a ready-made balloon whole again leaves the cut one as Your drawing" {
  tab = open_table()
  choose(tab, "Teardrop")
  dab(tab, "Cut", vec2(36.5, 26.5))
  expect load_in(tab) == 279
  tab.click(mirror_button)
  expect load_in(tab) == 282 and drawing_in(tab) == Shape.teardrop.pattern()
  choose(tab, "Your drawing")
  expect load_in(tab) == 279
}

test "an outline that Mirror closes stays a hollow ring" {
  tab = open_table()
  tab.click("Clear")
  draw_through(tab, [vec2(26, 39), vec2(12, 20), vec2(20, 6), vec2(28, 5)])
  tab.click(mirror_button)
  expect load_in(tab) == 133 and patch_in(tab, 28, 20).part == :empty
}

test "Mirror copies a loose scrap, which adds nothing to the load" {
  tab = open_table()
  tab.click("Clear")
  dab(tab, "Cloth", vec2(4.5, 4.5))
  expect load_in(tab) == 50 and patch_in(tab, 51, 4).part == :empty
  tab.click(mirror_button)
  expect load_in(tab) == 50 and [4, 51].all(column => patch_in(tab, column, 4).part == :cloth)
}

test "one Undo takes Mirror back from the busiest drawing, and a second press adds no step" {
  set_time_limit(240s)
  before = helpers.jumble(each(1, 2, 3))
  tab = open_table()
  tab.store(:local, "sketchbook", json.encode(Saved { flying: before, own: before }))
  tab.reload()
  tab.click("Draw")
  for _ in 0..2 { tab.click(mirror_button) }
  expect drawing_in(tab) != before
  tab.click("Undo")
  expect drawing_in(tab) == before and saved_in(tab).own == before and tab.is_disabled("Undo")
}

test "Tab reaches Mirror, and Enter presses it without taking over from the pilot" {
  tab = open_table()
  choose(tab, "Whale")
  tab.focus("Undo")
  tab.press("tab")
  tab.press("enter")
  expect load_in(tab) == 282 and tab.is_focused(mirror_button)
  expect is_pilot_flying(tab)
}

// How much brighter the left is than the same place on the right, where the Teardrop's heat is.
// It goes by green, since the flame's light takes red to the top of its range.
fn glow_gap(tab: BrowserTab) -> Int {
  look_after(tab, 0s)
  (left_flank, right_flank) = (Pixel(350, 175), Pixel(449, 175))
  color_at(tab, left_flank).g - color_at(tab, right_flank).g
}

test "half a Teardrop that's mirrored glows and lifts on both sides, but Redo brings that back cold" {
  set_time_limit(720s)
  tab = open_festival()
  choose(tab, "Teardrop")
  tab.click("Draw")
  tab.click("Cut")
  wait(1s)

  // All that's right of this cut comes loose.
  down_right_of_middle = [Pixel(416, 20), Pixel(416, 380)]
  drag_through(tab, down_right_of_middle)
  wait(20s)
  half = instruments_in(tab)
  expect (half.meters - 5.0).abs() < 0.5 and (half.lift - 170).abs() < 10
  expect (half.degrees.abs() - 11.0).abs() < 1.0
  (entered, left) = ledger_change(tab, () => tab.click(mirror_button))
  warm = instruments_in(tab)
  expect (warm.meters, warm.mark, warm.degrees) == (half.meters, half.mark, half.degrees)
  expect warm.load == 282 and (warm.lift - 320).abs() < 10
  expect saved_in(tab).flying == Shape.teardrop.pattern()
  expect is_pilot_flying(tab)

  // Cold, the 504 new cells' air would weigh 1,210 kg.
  expect (entered - (1210 - (warm.lift - half.lift))).abs() < 3 and left == 0
  expect glow_gap(tab).abs() < 15
  tab.click("Undo")
  (entered_cold, _) = ledger_change(tab, () => tab.click("Redo"))
  expect (entered_cold - 1210).abs() < 2 and glow_gap(tab) > 50
  expect load_in(tab) == 282 and instruments_in(tab).lift < 190
}

test "an ear that Mirror adds behind a wall is dark and adds no lift, beside its warm twin" {
  set_time_limit(720s)
  tab = open_festival()
  wait(10s)
  tab.click("Draw")
  tab.click("Cut")
  wait(1s)
  cuts_through_right_ear = [[Pixel(415, 100), Pixel(510, 100)], [Pixel(415, 120), Pixel(510, 120)]]
  for cut in cuts_through_right_ear { drag_through(tab, cut) }
  tab.click("Wall")
  drag_through(tab, across_left_ear)
  wait(100ms)
  lift = instruments_in(tab).lift
  tab.click(mirror_button)

  // The little that it does add is under the wall.
  expect load_in(tab) == 224 and instruments_in(tab).lift < lift + 5
  look_after(tab, 0s)
  expect red_at(tab, right_ear_on_paper) < red_at(tab, left_ear_on_paper) - 60
}
