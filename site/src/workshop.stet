// The drawing table: what each tool does to a pattern as the pointer is pressed, moved and lifted.
import shading { Vec2 }
import ./flood { flood }
import ./grid { Cell, Side, cell_count }
import ./pattern { Brush, Dye, Patch, Pattern, Stroke }

pub table Tool | label: Str | radius: F32 | hint: Str {
  cloth        | "Cloth"    | 1.9         | "Draw out from the balloon. Close a loop and it fills in."
  wall         | "Wall"     | 0.62        | "Walls steer the hot air. A sealed pocket cools and goes limp."
  vent         | "Vent"     | 1.05        | "A vent spills hot air when the cord on its side is pulled."
  dye          | "Dye"      | 1.7         | "Dye colors the cloth, and changes nothing else."
  cut          | "Cut"      | 1.9         | "Cut cloth away. Whatever comes loose is left behind."
}

fn Tool.brush(self, dye: Dye) -> Brush {
  match self {
    :cloth => :cloth(dye)
    :wall => :wall
    :vent => :vent
    :dye => :dye(dye)
    :cut => :cut
  }
}

// A stroke that's being drawn. `before` is the pattern that it began on. `track` has the cells that
// the pen has passed over, with the nearest for each place that's off the paper.
pub type Pen {
  tool: Tool,
  dye: Dye,
  at: Vec2,
  pub readonly before: Pattern,
  track: Set<Cell> = Set(),
}

pub fn Pen.new(tool: Tool, dye: Dye, at: Vec2, take before: Pattern) -> Pen {
  Pen { tool, dye, at, before }
}

pub fn Pen.move(edit self, edit drawn: Pattern, to: Vec2) {
  claim if @tool == :dye {
    every cell: Cell { drawn.part(cell) == old drawn.part(cell) }
  }

  drawn.paint(@tool.brush(@dye), Stroke {
    from: @at,
    to,
    radius: @tool.radius,
    end_radius: @tool.radius,
  })

  hops = ((to - @at).length() * 2).to_int_clamped(0, 10_000) + 1
  for hop in 0..=hops {
    @track.add(grid.cell_nearest(@at.mix(to, F32(hop) / F32(hops))))
  }

  @at = to
}

// Cloth fills whatever the stroke has closed in. A hole that was there already is left alone.
pub fn Pen.lift(self, edit drawn: Pattern) {
  claim if @tool != :cloth { drawn == old drawn }

  if @tool != :cloth { return }
  (was_open, is_open) = (open_sky(@before, Set()), open_sky(drawn, @track))
  for cell in 0..cell_count {
    if was_open[cell] and not is_open[cell] { drawn.set(cell, Patch { part: :cloth, dye: @dye }) }
  }
}

const rim = grid.cells_where(cell => Side.all.any(side => grid.beside(cell, side) is none))

// The bare cells that can be reached from the rim. The margin takes no cloth, so there it's the
// pen's track that closes a loop.
fn open_sky(drawn: Pattern, track: Set<Cell>) -> List<Bool> {
  is_bare = List.filled_by(cell_count, cell => drawn.part(cell) == :empty and not track.has(cell))
  var is_open = List.filled(cell_count, false)
  for start in rim {
    if is_open[start] or not is_bare[start] { continue }
    for cell, is_reached in flood(start, is_bare).is_reached {
      if is_reached { is_open[cell] = true }
    }
  }

  is_open
}
