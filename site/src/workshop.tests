import shading { vec2 }
import ./helpers { box }

fn trace_through(edit drawn: Pattern, tool: Tool, points: [Vec2]) {
  var pen = Pen(tool, :blue, points[0], drawn)
  for point in points { pen.move(edit drawn, point) }
  pen.lift(edit drawn)
}

const middle = grid.cell_at(28, 20)

test "an outline fills once it's closed, and a hole that's cut in it stays" {
  var drawn = Pattern()
  trace_through(edit drawn, :cloth, [vec2(26, 39), vec2(10, 10), vec2(46, 10)])
  expect drawn.part(middle) == :empty
  trace_through(edit drawn, :cloth, [vec2(46, 10), vec2(30, 39)])
  expect drawn.patches[middle] == Patch { part: :cloth, dye: :blue }
  trace_through(edit drawn, :cut, [vec2(28, 20)])
  trace_through(edit drawn, :cloth, [vec2(5, 5)])
  expect drawn.part(middle) == :empty
}

test "an outline that strays off the top of the paper still fills" {
  var drawn = Pattern()
  trace_through(edit drawn, :cloth, [vec2(26, 39), vec2(10, 0), vec2(46, 0), vec2(30, 39)])
  expect drawn.part(middle) == :cloth
}

test "on cloth, each tool leaves its own mark, and only Cloth and Dye change the color" {
  (tool, patch) = each(
    (Tool.cloth, Patch { part: :cloth, dye: :blue }),
    (Tool.wall, Patch { part: :wall, dye: :red }),
    (Tool.vent, Patch { part: :vent, dye: :red }),
    (Tool.dye, Patch { part: :cloth, dye: :blue }),
    (Tool.cut, Patch { part: :empty, dye: :red }),
  )
  var drawn = box()
  trace_through(edit drawn, tool, [vec2(20.5, 20.5), vec2(35.5, 20.5)])
  expect drawn.patches[middle] == patch
  expect drawn.patches[grid.cell_at(28, 22)] == Patch { part: :cloth, dye: :red }
}
