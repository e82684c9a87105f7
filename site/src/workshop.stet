// The drawing table: what each tool does to a pattern as the pointer is pressed, moved and lifted.
import shading { Vec2 }
import ./flood { flood }
import ./grid
import ./pattern { Brush, Dye, Patch, Pattern, Stroke }

pub table Tool | label: Str | radius: F32 | hint: Str {
  cloth        | "Cloth"    | 1.9         | "Draw out from the balloon. Close a loop and it fills in."
  wall         | "Wall"     | 0.62        | "Walls steer the hot air. A sealed pocket cools and goes limp."
  vent         | "Vent"     | 1.05        | "A vent spills hot air when the cord on its side is pulled."
  dye          | "Dye"      | 1.7         | "Dye colors the cloth, and changes nothing else."
  cut          | "Cut"      | 1.9         | "Cut cloth away. Whatever comes loose is left behind."
}

fn Tool.brush(self, dye: Dye) -> Brush {
  match self {
    :cloth => :cloth(dye)
    :wall => :wall
    :vent => :vent
    :dye => :dye(dye)
    :cut => :cut
  }
}

// A stroke that's being drawn. `before` is the pattern that it began on.
pub type Pen { tool: Tool, dye: Dye, at: Vec2, pub readonly before: Pattern }

pub fn Pen.new(tool: Tool, dye: Dye, at: Vec2, take before: Pattern) -> Pen {
  Pen { tool, dye, at, before }
}

pub fn Pen.move(edit self, edit drawn: Pattern, to: Vec2) {
  claim if @tool == :dye {
    every cell: grid.Cell { drawn.part(cell) == old drawn.part(cell) }
  }

  drawn.paint(@tool.brush(@dye), Stroke {
    from: @at,
    to,
    radius: @tool.radius,
    end_radius: @tool.radius,
  })

  @at = to
}

// Cloth fills whatever the stroke has closed in. A hole that was there already is left alone.
pub fn Pen.lift(self, edit drawn: Pattern) {
  if @tool != :cloth { return }
  (was_open, is_open) = (open_sky(@before), open_sky(drawn))
  for cell in 0..grid.cell_count {
    if was_open[cell] and not is_open[cell] { drawn.set(cell, Patch { part: :cloth, dye: @dye }) }
  }
}

fn open_sky(drawn: Pattern) -> List<Bool> {
  flood(0, drawn.patches.map(patch => patch.part == :empty)).is_reached
}
