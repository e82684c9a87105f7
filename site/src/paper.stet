// Draws the dotted paper behind a balloon that's being redrawn, and any loose scraps on it.
import gpu
import graphics { RenderPass }
import shading { Quad, Rgb, Vec2, rgb, srgb, vec2 }
import ./envelope { Envelope }
import ./figures { coverage }
import ./grid { cell_meters, center_of }
import ./pattern { is_margin }
import ./pose { Pose }

data Dot { at: Vec2, radius: F32, color: Rgb }

pub fn draw(edit pass: RenderPass, bag: Envelope, pose: Pose, opacity: F32, pixel_size: F32) {
  dots = grid.cells_where(cell => not is_margin(cell) and not bag.is_attached[cell]).map(cell => {
    (at, patch) = (pose.to_world(center_of(cell)), bag.pattern.patches[cell])
    if patch.part == :empty {
      return Dot { at, radius: 0.025, color: rgb(0.15, 0.2, 0.35) }
    }

    Dot { at, radius: 0.17, color: srgb(patch.dye.hex) * 0.4 }
  })

  sheet = Quad.rectangle(
    pose.to_world(grid.paper_size / 2),
    vec2(53, 45) * cell_meters,
    pose.turn.y.atan2(pose.turn.x),
  )
  pass.draw_quads(
    gpu.Buffer.of([sheet]),
    :alpha,
    quad => quad,
    (_, _) => rgb(0.003, 0.006, 0.02).with_alpha(opacity * 0.7),
  )
  pass.draw_quads(
    gpu.Buffer.of(dots),
    :alpha,
    dot => Quad.square(dot.at, 0.25),
    (pixel, dot) => {
      dot.color.with_alpha(
        opacity * coverage((pixel.position_2d() - dot.at).length() - dot.radius, pixel_size)
      )
    },
  )
}

// A white ring with a black edge shows on glowing cloth and on the night sky alike.
pub fn draw_nib(edit pass: RenderPass, at: Vec2, pixel_size: F32) {
  pass.draw_quads(
    gpu.Buffer.of([at]),
    :alpha,
    center => Quad.square(center, 1),
    (pixel, center) => {
      off_ring = ((pixel.position_2d() - center).length() - 0.55).abs()
      (rgb(2, 2, 2) * coverage(off_ring - 0.05, pixel_size)).with_alpha(
        coverage(off_ring - 0.2, pixel_size)
      )
    },
  )
}
