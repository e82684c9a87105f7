fn dot(x: F32, y: F32, radius: F32) -> Stroke {
  Stroke { from: vec2(x, y), to: vec2(x, y), radius, end_radius: radius }
}

fn Pattern.count(self, part: Part) -> Int { @patches.count(patch => patch.part == part) }

test "a stroke of cloth covers the cells along it" {
  var pattern = Pattern()
  pattern.paint(:cloth(:red), Stroke { ..dot(10.5, 10.5, 0.6), to: vec2(14.5, 10.5) })
  expect pattern.count(:cloth) == 42 + 5
  expect pattern.patches[grid.cell_at(14, 10)] == Patch { part: :cloth, dye: :red }
}

test "walls, vents and dye leave bare paper alone" {
  var pattern = Pattern()
  pattern.paint(each(Brush.wall, Brush.vent, Brush.dye(:blue)), dot(10, 10, 5))
  expect pattern == Pattern()
}

test "cloth takes a wall out again" {
  var pattern = Pattern()
  pattern.paint(:cloth(:red), dot(10, 10, 5))
  pattern.paint(:wall, dot(10, 10, 1))
  expect pattern.count(:wall) == 4
  pattern.paint(:cloth(:red), dot(10, 10, 1))
  expect pattern.count(:wall) == 0
}

test "cutting everything leaves the collar" {
  var pattern = Pattern()
  pattern.paint(:cloth(:red), dot(28, 24, 99))
  expect pattern.count(:cloth) == 52 * 44
  pattern.paint(:cut, dot(28, 24, 99))
  expect pattern.count(:cloth) == 42
}
