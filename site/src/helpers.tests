// Plain balloons and questions that several modules' tests use. The page's tests also share
// player.tests and instruments.tests.
import random
import ./cloth { Cloth }
import ./controls { Controls }
import ./grid
import ./pattern { Brush, Dye, Part, Patch, Pattern }
import ./pose { Pose }
import ./world { World }

// Paints the cells from `left` up to `right`, and from `top` down to `bottom`.
pub fn paint_box(edit drawn: Pattern, brush: Brush, left: F32, top: F32, right: F32, bottom: F32) {
  drawn.paint_where(brush, point => left < point.x < right and top < point.y < bottom)
}

// A box of 28 by 29 cells, on top of the collar's 42.
pub fn box() -> Pattern {
  var drawn = Pattern()
  paint_box(edit drawn, :cloth(:red), 14, 10, 42, 39)
  drawn
}

// The same, with columns 14 to 19 walled off.
pub fn box_with_pocket() -> Pattern {
  var drawn = box()
  paint_box(edit drawn, :wall, 20, 10, 21, 39)
  drawn
}

// A paper that's full of cloth, walls, vents and holes in every dye, with many loose scraps.
pub fn jumble(seed: u64) -> Pattern {
  var drawn = Pattern(), chance = random.new(seed)
  for cell in 0..grid.cell_count {
    drawn.set(cell, Patch { part: Part.all[chance.below(4)], dye: Dye.all[chance.below(9)] })
  }

  drawn
}

// With no `player`, the festival's pilot flies.
pub fn fly(edit festival: World, player: Controls?, seconds: Int) {
  for _ in 0..seconds * 60 { festival.step(player, false) }
}

// How far the highest cloth is above the highest knot of the collar.
pub fn meters_above_collar(hanging: Cloth, pose: Pose) -> F32 {
  top_of(hanging.tied, hanging, pose) - top_of(grid.cells_where(pattern.is_collar), hanging, pose)
}

fn top_of(cells: [grid.Cell], hanging: Cloth, pose: Pose) -> F32 {
  cells.map(cell => -pose.to_world(hanging.knots[cell].at).y).max() else panic("there's cloth")
}
