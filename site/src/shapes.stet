// The festival's ready-made balloons, drawn with the same brushes that the player has.
import shading { Vec2, sin, vec2 }
import ./pattern { Brush, Dye, Pattern, Stroke }

pub table Shape | label: Str {
  rabbit        | "Rabbit"
  teardrop      | "Teardrop"
  whale         | "Whale"
  fox           | "Fox"
  octopus       | "Octopus"
  heart         | "Heart"
}

pub fn Shape.pattern(self) -> Pattern {
  var sketch = Sketch { pattern: Pattern() }
  match self {
    :rabbit => sketch.rabbit()
    :teardrop => sketch.teardrop()
    :whale => sketch.whale()
    :fox => sketch.fox()
    :octopus => sketch.octopus()
    :heart => sketch.heart()
  }

  sketch.pattern
}

// A sketch measures x from the middle of the paper, so that a mirror image is a change of sign.
type Sketch { pattern: Pattern }

const both_sides: [F32; _] = [-1, 1]

fn at(x: F32, y: F32) -> Vec2 { vec2(pattern.mouth.x + x, y) }

fn Sketch.oval(edit self, brush: Brush, center: Vec2, half_width: F32, half_height: F32) {
  @pattern.paint_where(
    brush,
    point => ((point - center) / vec2(half_width, half_height)).length() <= 1,
  )
}

fn Sketch.limb(edit self, brush: Brush, from: Vec2, to: Vec2, radius: F32, end_radius: F32) {
  @pattern.paint(brush, Stroke { from, to, radius, end_radius })
}

fn Sketch.wall(edit self, from: Vec2, to: Vec2) { @limb(:wall, from, to, 0.6, 0.6) }

// The cone that widens from the mouth up to the row `top`.
fn Sketch.funnel(edit self, dye: Dye, top: F32, flare: F32) {
  @pattern.paint_where(:cloth(dye), point => {
    offset = pattern.mouth - point
    point.y > top and offset.x.abs() < 2.8 + offset.y * flare
  })
}

// Its ears are thin, so they cool quickly, and flop if the burner rests too long.
fn Sketch.rabbit(edit self) {
  @funnel(:red, 34, 0.7)
  @oval(:cloth(:cream), at(0, 28.5), 14, 11.5)
  for side in both_sides {
    @limb(:cloth(:cream), at(5.5 * side, 19), at(10 * side, 10), 2.6, 3.9)
    @limb(:cloth(:cream), at(10 * side, 10), at(14 * side, 4.4), 3.9, 2.2)
    @limb(:dye(:pink), at(7.5 * side, 15), at(12 * side, 7), 1, 2)
    @oval(:dye(:ink), at(5.5 * side, 26), 1.5, 2.1)
    @oval(:dye(:pink), at(9 * side, 31), 2.6, 1.9)
    @oval(:vent, at(10 * side, 23), 1, 1)
    @limb(:dye(:orange), at(0, 32), at(2.5 * side, 33.8), 0.8, 0.8)
  }

  @oval(:dye(:red), at(0, 30), 2, 1.3)
}

fn Sketch.teardrop(edit self) {
  @funnel(:violet, 28, 0.68)
  @oval(:cloth(:violet), at(0, 19), 17.5, 16)
  for band, dye in [Dye.blue, Dye.green, Dye.gold, Dye.orange, Dye.red] {
    @pattern.paint_where(:dye(dye), point => {
      point.y > 9 + F32(band) * 6 + sin((point.x - pattern.mouth.x).abs() * 0.8) * 1.5
    })
  }

  for side in both_sides { @oval(:vent, at(8 * side, 8), 1, 1) }
}

// Its tail is a long way from the flame and runs cool, so it tends to fly nose up.
fn Sketch.whale(edit self) {
  @funnel(:cream, 33, 0.6)
  @oval(:cloth(:blue), at(-4, 25), 17, 12)
  @limb(:cloth(:blue), at(6, 26), at(17, 22), 8, 3.6)
  @limb(:cloth(:blue), at(17, 22), at(19.5, 15), 3.6, 2.2)
  @limb(:cloth(:violet), at(19, 13), at(14, 8.5), 3, 1.5)
  @limb(:cloth(:violet), at(20, 13), at(24.5, 9), 3, 1.5)
  @limb(:cloth(:green), at(-7, 12), at(-7, 8), 1.2, 1.8)
  for side in both_sides {
    @limb(:cloth(:green), at(-7, 8), at(-7 + 4.5 * side, 5), 1.5, 2.1)
  }

  @oval(:dye(:cream), at(-7, 36), 17, 7)
  @oval(:dye(:ink), at(-13, 24), 1.6, 1.6)
  @oval(:dye(:pink), at(-9, 27), 2.1, 1.3)
  @oval(:vent, at(-13, 18), 1, 1)
  @oval(:vent, at(6, 19), 1, 1)
}

// Its tail is joined on low down, out of the way of a flame that points straight up.
fn Sketch.fox(edit self) {
  @funnel(:orange, 27, 0.5)
  @oval(:cloth(:orange), at(-2, 21), 13, 10)
  @limb(:cloth(:red), at(6, 35), at(17, 32), 2.6, 4.4)
  @limb(:cloth(:red), at(17, 32), at(20.5, 24), 4.4, 5)
  @limb(:cloth(:cream), at(21, 21), at(22, 13), 4.4, 1.5)
  for side in both_sides {
    @limb(:cloth(:orange), at(-2 + 7.5 * side, 14), at(-2 + 11 * side, 4), 4.4, 1.2)
    @limb(:dye(:red), at(-2 + 8 * side, 12.5), at(-2 + 10 * side, 7), 2, 0.8)
    @limb(:cloth(:cream), at(-2 + 5 * side, 26.5), at(-2 + 14.5 * side, 24), 4, 1.3)
    @oval(:dye(:ink), at(-2 + 5 * side, 20), 1.5, 1.9)
    @oval(:vent, at(-2 + 10 * side, 18), 1, 1)
  }

  @oval(:dye(:ink), at(-2, 26), 2, 1.6)
}

// Hot air won't sink, so its arms hang cold until the whole head is full.
fn Sketch.octopus(edit self) {
  @funnel(:violet, 24, 0.2)
  @oval(:cloth(:violet), at(0, 16), 16, 13.5)
  for side in both_sides {
    @limb(:cloth(:violet), at(11 * side, 23), at(20 * side, 27), 3, 2.3)
    @limb(:cloth(:pink), at(21 * side, 27), at(24.4 * side, 19), 2.3, 1.3)
    @limb(:cloth(:violet), at(8 * side, 27), at(14 * side, 37), 3, 2.2)
    @limb(:cloth(:pink), at(15 * side, 38), at(22 * side, 36), 2.2, 1.3)
    @oval(:dye(:cream), at(6 * side, 19), 3.4, 3.8)
    @oval(:dye(:ink), at(5.5 * side, 20), 1.6, 2)
    @oval(:dye(:blue), at(11 * side, 12), 1.8, 1.8)
    @oval(:vent, at(7 * side, 7), 1, 1)
  }

  @oval(:dye(:blue), at(0, 9), 2.4, 2.4)
}

// A wall parts its two lobes, and each has to get its share of the heat.
fn Sketch.heart(edit self) {
  @funnel(:red, 23, 0.78)
  for side in both_sides { @oval(:cloth(:red), at(10.5 * side, 17), 11.8, 11.5) }
  for side in both_sides {
    @limb(:dye(:pink), at(0, 33), at(9 * side, 19), 1.2, 6)
    @oval(:vent, at(13 * side, 9), 1, 1)
  }

  @wall(at(0, 11), at(0, 27))
}
