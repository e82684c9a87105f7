import shading { vec2 }
import ./grid { cell_at }
import ./helpers { box, box_with_pocket, paint_box }
import ./pattern { Brush, Stroke }

const burn = Controls { is_burning: true }
const rest = Controls {}

fn Interior.run(edit self, hands: Controls, steps: Int) {
  for _ in 0..steps { @step(hands, 0.0) }
}

fn Interior.lightness_where(self, is_wanted: fn(Cell) -> Bool) -> Int {
  grid.cells_where(is_wanted).sum(cell => @air.lightness(cell))
}

test "cold air that's left alone does nothing" {
  var inside = Interior(box())
  inside.run(rest, 30)
  expect inside.air == inside.bag.first_air()
}

test "a burn pushes cold air out of the mouth long before the crown is warm" {
  var inside = Interior(box())
  inside.run(burn, 60)
  expect inside.air.left > inside.air.entered + 20_000_000
  expect inside.air.warmth(cell_at(28, 45)) < 0.05
  expect inside.air.warmth(cell_at(28, 37)) > 0.15
  expect inside.lightness_where(cell => row_of(cell) < 15) == 0
}

test "hot air pools under the crown, and then cools and draws the night back in" {
  var inside = Interior(box())
  inside.run(burn, 120)
  inside.run(rest, 900)
  pooled = inside.lightness_where(cell => row_of(cell) < 20)
  expect pooled > 3 * inside.lightness_where(cell => row_of(cell) >= 29)

  (entered, lightness) = (inside.air.entered, inside.lightness_where(_ => true))
  inside.run(rest, 900)
  expect inside.lightness_where(_ => true) < lightness * 2 / 3
  expect inside.air.entered > entered + lightness / 3
}

test "a sealed pocket stays exactly cold until its wall is opened" {
  var inside = Interior(box_with_pocket())
  inside.run(burn, 360)
  expect inside.lightness_where(cell => column_of(cell) < 20) == 0
  inside.resew(box())
  inside.run(rest, 360)
  expect inside.lightness_where(cell => column_of(cell) < 20) > 10_000_000
}

test "leaning the flame sends the heat that way" {
  var inside = Interior(box())
  inside.run(Controls { ..burn, lean: 1.0 }, 120)
  expect inside.lightness_where(cell => column_of(cell) >= 28)
    > 3 * inside.lightness_where(cell => column_of(cell) < 28)
}

test "a vent spills hot air, but only when its own cord is pulled" {
  var drawn = box()
  paint_box(edit drawn, :vent, 20, 11, 22, 13)
  var shut = Interior(drawn)
  shut.run(burn, 300)
  var wrong_cord = copy shut, right_cord = copy shut
  shut.run(rest, 180)
  wrong_cord.run(Controls { pulls_right: true }, 180)
  right_cord.run(Controls { pulls_left: true }, 180)
  expect wrong_cord.air == shut.air
  expect right_cord.lightness_where(_ => true) < shut.lightness_where(_ => true) - 10_000_000
}

data Scribble { brush: Brush, from: Cell, to: Cell, leans_left: Bool, pulls: Bool }

test "however it's redrawn, no air is colder than the night or hotter than the flame" (
  scribbles: [Scribble; 3],
) {
  set_time_limit(120s)
  var drawn = Pattern()
  paint_box(edit drawn, :cloth(:red), 22, 30, 34, 39)
  var inside = Interior(drawn)
  for scribble in scribbles {
    (from, to) = (grid.center_of(scribble.from), grid.center_of(scribble.to).mix(vec2(28, 36), 0.8))
    drawn.paint(scribble.brush, Stroke { from, to, radius: 1, end_radius: 1 })
    inside.resew(drawn)
    lean = if scribble.leans_left { -1.0 } else { 0.5 }
    inside.run(Controls { ..burn, lean, pulls_left: scribble.pulls }, 15)
    expect inside.bag.rooms.all(cell => 0.0 <= inside.air.warmth(cell) <= flame_warmth)
  }
}
