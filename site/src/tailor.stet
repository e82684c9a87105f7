// Sews a pattern's square cells into a smooth, rounded picture of fabric, once for each shape.
import gpu
import graphics { Texture }
import shading {
  Rgb, Rgba, Vec2, abs, black, exp, floor, fract, rgba, smoothstep, sqrt, srgb, transparent, vec2,
}
import ./envelope { Envelope }
import ./grid { cell_count, columns, paper_size }

// `skin` is the dyed cloth with its seams. `form` has how much the cloth faces right and down in
// red and green, its walls in blue, and its vents in alpha.
pub data Fabric { skin: Texture, form: Texture }

// `puff` is the square of how far the cloth bulges toward the viewer, and `slope` is its gradient.
data Swatch { color: Rgb, cover: F32, wall: F32, vent: F32, puff: F32, slope: Vec2 }

const pixels_a_cell = 16

pub fn sew(bag: Envelope, sharpness: Int = pixels_a_cell) -> Fabric {
  swatches = gpu.Buffer.of(swatches_of(bag))
  (width, height) = (columns * sharpness, grid.rows * sharpness)
  scale = 1 / F32(sharpness)
  skin = graphics.create_writable_texture(width, height)
  form = graphics.create_writable_texture(width, height)
  skin.fill((x, y) => skin_of(blended(swatches, (vec2(F32(x), F32(y)) + 0.5) * scale)))
  form.fill((x, y) => form_of(blended(swatches, (vec2(F32(x), F32(y)) + 0.5) * scale)))
  Fabric { skin, form }
}

fn swatches_of(bag: Envelope) -> List<Swatch> {
  puffs = puffed(bag)
  List.filled_by(cell_count, cell => {
    blank = Swatch { color: black, cover: 0, wall: 0, vent: 0, puff: 0, slope: Vec2.zero() }
    if not bag.is_attached[cell] { return blank }
    patch = bag.pattern.patches[cell]
    Swatch {
      color: srgb(patch.dye.hex),
      cover: 1,
      wall: if patch.part == :wall { 1 } else { 0 },
      vent: if patch.part == :vent { 1 } else { 0 },
      puff: puffs[cell],
      slope: vec2(puffs[cell + 1] - puffs[cell - 1], puffs[cell + columns] - puffs[cell - columns])
        / 2,
    }
  })
}

// Poisson's equation blows a circle up into a ball, and any other outline into a cushion. Walls
// pinch it like quilting.
fn puffed(bag: Envelope) -> List<F32> {
  var puffs = List.filled(cell_count, F32(0))
  cells = grid.cells_where(cell => bag.holds_air(cell))
  for _ in 0..60 {
    for cell in cells {
      around = puffs[cell - 1] + puffs[cell + 1] + puffs[cell - columns] + puffs[cell + columns]
      puffs[cell] += (around / 4 + 1 - puffs[cell]) * 1.8
    }
  }

  puffs
}

// Averages the cells round a point. Walls and vents are thin, so they are blurred less.
fn blended(swatches: gpu.Buffer<Swatch>, point: Vec2) -> Swatch {
  var sum = Swatch { color: black, cover: 0, wall: 0, vent: 0, puff: 0, slope: Vec2.zero() }
  var dyed: F32 = 1e-20
  for tap in 0..25 {
    center = point.map(floor) + vec2(F32(tap % 5), F32(tap / 5)) - 1.5
    swatch = swatches.items()[grid.cell_nearest(center)]
    nearness = exp(-(center - point).length_squared() * 0.55)
    (wide, narrow) = (max(nearness - 0.03, 0) * 0.202, nearness.powi(3) * 0.6)
    sum.color += swatch.color * wide
    dyed += swatch.cover * wide
    sum.cover += swatch.cover * wide
    sum.wall += swatch.wall * narrow
    sum.vent += swatch.vent * narrow
    sum.puff += swatch.puff * wide
    sum.slope += swatch.slope * wide
  }

  Swatch { ..sum, color: dye_nearest(sum.color / dyed, swatches, point) }
}

// Choosing the nearby dye that's most like the blurred color gives crisp, rounded patches.
fn dye_nearest(blurred: Rgb, swatches: gpu.Buffer<Swatch>, point: Vec2) -> Rgb {
  var sum = black, total: F32 = 1e-20
  for tap in 0..9 {
    swatch = swatches.items()[grid.cell_nearest(point + vec2(F32(tap % 3), F32(tap / 3)) - 1)]
    weight =
      swatch.cover / ((swatch.color - blurred).opaque().xyz().length_squared() + 0.01).powi(8)
    sum += swatch.color * weight
    total += weight
  }

  sum / total
}

fn skin_of(swatch: Swatch) -> Rgba {
  // The seams follow lines of longitude, so each lobe gets gores of its own.
  longitude = (-swatch.slope.x / 2).atan2(sqrt(max(swatch.puff, 0.01)))
  gore = abs(fract(longitude * 3.2) - 0.5) * 2
  shade = (1 - gore * gore * 0.22) * (1 - smoothstep(0.88, 1, gore) * 0.4)
  hem = 0.45 + smoothstep(0.5, 0.64, swatch.cover) * 0.55
  (swatch.color * shade * hem).with_alpha(smoothstep(0.42, 0.48, swatch.cover))
}

fn form_of(swatch: Swatch) -> Rgba {
  outward = swatch.slope / -2
  facing = outward / sqrt(outward.length_squared() + max(swatch.puff, 0.01))
  rgba(facing.x, facing.y, swatch.wall, swatch.vent)
}
