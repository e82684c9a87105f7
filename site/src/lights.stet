// Small round lights, which is how lanterns, sparks and specks of air are all drawn.
import gpu
import graphics { RenderPass }
import shading { Quad, Rgb, Vec2, smoothstep }

pub data Light { at: Vec2, radius: F32, color: Rgb }

pub fn draw(edit pass: RenderPass, lit: [Light]) {
  pass.draw_quads(
    gpu.Buffer.of(lit),
    :add,
    light => Quad.square(light.at, light.radius),
    (pixel, light) => {
      light.color.with_alpha(smoothstep(0.5, 0, (pixel.uv - 0.5).length()).powi(2))
    },
  )
}
