// Draws the world from far to near.
import browser
import graphics { Frame, RenderPass }
import shading { transparent, vec2 }
import ./film
import ./lake
import ./shore
import ./sky
import ./stage { Stage }
import ./world { World }

pub fn draw(festival: World, canvas: HTMLCanvasElement) {
  var frame = Frame(canvas)
  (width, height) = (frame.width, frame.height)
  stage = festival.stage(vec2(F32(width), F32(height)))
  far = frame.render_to_texture(
    width,
    height,
    transparent,
    (edit pass) => draw_far(edit pass, stage),
  )
  near =
    frame.render_to_texture(width, height, transparent, (edit pass) => pass.camera = stage.near)
  scene = frame.render_to_texture(width, height, transparent, (edit pass) => {
    pass.fill(pixel => lake.scene_at(pixel.uv, far, near, stage))
  })

  film.develop(frame, scene)
}

fn draw_far(edit pass: RenderPass, stage: Stage) {
  pass.camera = stage.far
  pass.fill(pixel => sky.backdrop(pixel.position_2d(), stage))
  pass.fill_with_alpha(:premultiplied, pixel => shore.color_at(pixel.position_2d(), stage))
}
