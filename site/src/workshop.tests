import shading { direction, vec2 }
import ./helpers { box }

fn trace_through(edit drawn: Pattern, tool: Tool, points: [Vec2]) {
  var pen = Pen(tool, :blue, points[0], drawn)
  for point in points { pen.move(edit drawn, point) }
  pen.lift(edit drawn)
}

const middle = grid.cell_at(28, 20)

test "an outline fills once it's closed, and a hole that's cut in it stays" {
  var drawn = Pattern()
  trace_through(edit drawn, :cloth, [vec2(26, 39), vec2(10, 10), vec2(46, 10)])
  expect drawn.part(middle) == :empty
  trace_through(edit drawn, :cloth, [vec2(46, 10), vec2(30, 39)])
  expect drawn.patches[middle] == Patch { part: :cloth, dye: :blue }
  trace_through(edit drawn, :cut, [vec2(28, 20)])
  trace_through(edit drawn, :cloth, [vec2(5, 5)])
  expect drawn.part(middle) == :empty
}

test "an outline that strays off the top of the paper still fills" {
  var drawn = Pattern()
  trace_through(edit drawn, :cloth, [vec2(26, 39), vec2(10, 0), vec2(46, 0), vec2(30, 39)])
  expect drawn.part(middle) == :cloth
}

type Reach = Int where 3 <= it <= 45
type Bearing = Int where 0 <= it < 360

// An ellipse of twelve straight sides, which may be far larger than the paper.
data Loop { center: grid.Cell, half_width: Reach, half_height: Reach, start: Bearing }

fn Loop.corners(self) -> List<Vec2> {
  List.filled_by(13, corner => {
    heading = direction(F32(@start + corner % 12 * 30).to_radians())
    grid.center_of(@center) + heading * vec2(F32(@half_width), F32(@half_height))
  })
}

// How far a point is inside the nearest side. It's negative for one that's outside.
fn depth_in(corners: [Vec2], point: Vec2) -> F32 {
  depths = List.filled_by(12, side => {
    along = (corners[side + 1] - corners[side]).normalize_or_zero()
    (point - corners[side]).dot(vec2(-along.y, along.x))
  })

  depths.min() else panic("there are sides")
}

test "wherever a loop is drawn, all the paper inside it fills, and none well outside it" (
  outline: Loop,
) {
  set_time_limit(120s)
  var drawn = Pattern()
  corners = outline.corners()
  trace_through(edit drawn, :cloth, corners)
  for cell in grid.cells_where(
    cell => not pattern.is_margin(cell) and not pattern.is_collar(cell)
  ) {
    depth = depth_in(corners, grid.center_of(cell))
    if depth > 0 { expect drawn.part(cell) == :cloth }
    if depth < -3 { expect drawn.part(cell) == :empty }
  }
}

test "a line that only passes by, off the paper, doesn't close a cup that's open to its edge" {
  var drawn = Pattern()
  trace_through(edit drawn, :cloth, [vec2(10, -9), vec2(28, 39), vec2(46, -9)])
  trace_through(edit drawn, :cloth, [vec2(-20, -5), vec2(80, -5)])
  expect drawn.part(middle) == :empty
}

test "on cloth, each tool leaves its own mark, and only Cloth and Dye change the color" {
  (tool, patch) = each(
    (Tool.cloth, Patch { part: :cloth, dye: :blue }),
    (Tool.wall, Patch { part: :wall, dye: :red }),
    (Tool.vent, Patch { part: :vent, dye: :red }),
    (Tool.dye, Patch { part: :cloth, dye: :blue }),
    (Tool.cut, Patch { part: :empty, dye: :red }),
  )
  var drawn = box()
  trace_through(edit drawn, tool, [vec2(20.5, 20.5), vec2(35.5, 20.5)])
  expect drawn.patches[middle] == patch
  expect drawn.patches[grid.cell_at(28, 22)] == Patch { part: :cloth, dye: :red }
}
