// Plain balloons and questions that several modules' tests use.
import json { Json }
import random
import test_tabs { BrowserTab, css, open_blank_tab }
import ./cloth { Cloth }
import ./grid
import ./pattern { Brush, Dye, Part, Patch, Pattern }
import ./pose { Pose }

// Paints the cells from `left` up to `right`, and from `top` down to `bottom`.
pub fn paint_box(edit drawn: Pattern, brush: Brush, left: F32, top: F32, right: F32, bottom: F32) {
  drawn.paint_where(brush, point => left < point.x < right and top < point.y < bottom)
}

// A box of 28 by 29 cells, on top of the collar's 42.
pub fn box() -> Pattern {
  var drawn = Pattern()
  paint_box(edit drawn, :cloth(:red), 14, 10, 42, 39)
  drawn
}

// The same, with columns 14 to 19 walled off.
pub fn box_with_pocket() -> Pattern {
  var drawn = box()
  paint_box(edit drawn, :wall, 20, 10, 21, 39)
  drawn
}

// A paper that's full of cloth, walls, vents and holes in every dye, with many loose scraps.
pub fn jumble(seed: u64) -> Pattern {
  var drawn = Pattern(), chance = random.new(seed)
  for cell in 0..grid.cell_count {
    drawn.set(cell, Patch { part: Part.all[chance.below(4)], dye: Dye.all[chance.below(9)] })
  }

  drawn
}

// The world only steps where there's a GPU.
pub fn open_festival() -> BrowserTab {
  tab = open_blank_tab()
  tab.add_gpu()
  tab.resize(800, 500)
  tab.set_frame_rate(10)
  tab.set_gpu_drawing(false)
  tab.visit("/")
  tab
}

// The summary of the controls that the player is holding.
pub fn hands_in(tab: BrowserTab) -> Text {
  tab.attribute(css("main"), "data-hands") else panic("the autopilot is flying")
}

// This is the shape of what the page has always saved.
pub data Saved { flying: Pattern? = none, own: Pattern? = none }
pub Saved is Json

pub fn saved_in(tab: BrowserTab) -> Saved {
  json.try_decode<Saved>(tab.stored(:local, "sketchbook") else "\{}") else panic("it's damaged")
}

// Picks an item of the Balloons menu.
pub fn choose(tab: BrowserTab, item: Str) {
  tab.press_in("Balloons", "enter")
  tab.press_in(item, "enter")
}

pub fn open_hangar(tab: BrowserTab) { choose(tab, "Hangar") }
pub fn close_hangar(tab: BrowserTab) { tab.click("Close") }
pub fn names_in(tab: BrowserTab) -> List<Text> { tab.texts(css(".hangar h3")) }

pub fn keep_as(tab: BrowserTab, name: Str) {
  tab.type("Name", name)
  tab.press("enter")
}

// Keeps the balloon that's flying.
pub fn keep_flying_as(tab: BrowserTab, name: Str) {
  open_hangar(tab)
  keep_as(tab, name)
  close_hangar(tab)
}

pub fn fly_kept(tab: BrowserTab, name: Str) {
  open_hangar(tab)
  tab.click("Fly {name}")
}

pub const mirror_button = "Mirror left → right"

// Draws a stroke with the keyboard's pen, which stays where each key leaves it.
pub fn stroke(tab: BrowserTab, tool: Str, to_start: [Str], along: [Str] = []) {
  if not tab.is_visible("Fly it") { tab.click("Draw") }
  tab.click(tool)
  for key in to_start { tab.press_in(css("canvas"), key) }
  tab.press_in(css("canvas"), "enter")
  for key in along { tab.press(key) }
  tab.press("enter")
}

// How far the highest cloth is above the highest knot of the collar.
pub fn meters_above_collar(hanging: Cloth, pose: Pose) -> F32 {
  top_of(hanging.tied, hanging, pose) - top_of(grid.cells_where(pattern.is_collar), hanging, pose)
}

fn top_of(cells: [grid.Cell], hanging: Cloth, pose: Pose) -> F32 {
  cells.map(cell => -pose.to_world(hanging.knots[cell].at).y).max() else panic("there's cloth")
}
