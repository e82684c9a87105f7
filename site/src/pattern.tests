import ./helpers { jumble }
import ./shapes { Shape }

fn dot(x: F32, y: F32, radius: F32) -> Stroke {
  Stroke { from: vec2(x, y), to: vec2(x, y), radius, end_radius: radius }
}

fn Pattern.count(self, part: Part) -> Int { @patches.count(patch => patch.part == part) }

test "a stroke of cloth covers the cells along it" {
  var pattern = Pattern()
  pattern.paint(:cloth(:red), Stroke { ..dot(10.5, 10.5, 0.6), to: vec2(14.5, 10.5) })
  expect pattern.count(:cloth) == 42 + 5
  expect pattern.patches[grid.cell_at(14, 10)] == Patch { part: :cloth, dye: :red }
}

test "walls, vents and dye leave bare paper alone" {
  var pattern = Pattern()
  pattern.paint(each(Brush.wall, Brush.vent, Brush.dye(:blue)), dot(10, 10, 5))
  expect pattern == Pattern()
}

test "cloth takes a wall out again" {
  var pattern = Pattern()
  pattern.paint(:cloth(:red), dot(10, 10, 5))
  pattern.paint(:wall, dot(10, 10, 1))
  expect pattern.count(:wall) == 4
  pattern.paint(:cloth(:red), dot(10, 10, 1))
  expect pattern.count(:wall) == 0
}

test "cutting everything leaves the collar" {
  var pattern = Pattern()
  pattern.paint(:cloth(:red), dot(28, 24, 99))
  expect pattern.count(:cloth) == 52 * 44
  pattern.paint(:cut, dot(28, 24, 99))
  expect pattern.count(:cloth) == 42
}

test "mirrored, each row is its left half and then that backward, whatever was on the right" (
  seed: u64,
) {
  before = jumble(seed)
  var drawn = copy before
  drawn.mirror()
  for row in 0..48 {
    left_half = before.patches[row * 56..row * 56 + 28]
    expect drawn.patches[row * 56..row * 56 + 56] == left_half + left_half.reversed()
  }
}

test "of the ready-made balloons, mirroring changes only the Whale and the Fox" {
  for shape in Shape.all {
    var drawn = shape.pattern()
    drawn.mirror()
    expect (drawn != shape.pattern()) == (shape is :whale | :fox)
  }
}

test "halves differ by a spot of dye on the collar, but not by the color that was cut from a hole" {
  var drawn = Pattern()
  drawn.paint(:cloth(:red), dot(each(10, 46), 10, 5))
  drawn.paint(:cut, dot(28, 10, 28))
  before = copy drawn
  drawn.mirror()
  expect drawn == before and drawn != Pattern()
  drawn.paint(:dye(:blue), dot(25.5, 45.5, 0.6))
  drawn.mirror()
  expect drawn.patches[grid.cell_at(30, 45)] == Patch { part: :cloth, dye: :blue }
}
