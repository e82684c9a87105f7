// Draws the world from far to near, and keeps the pictures that last from frame to frame.
import browser
import graphics { Frame, RenderPass, Texture }
import shading { Vec2, smoothstep, transparent, vec2 }
import ./envelope { Envelope }
import ./film
import ./fireworks
import ./guests
import ./lake
import ./lights
import ./mark
import ./paper
import ./pattern { Pattern }
import ./rigging
import ./shapes { Shape }
import ./shore
import ./silk
import ./sky
import ./stage { Stage }
import ./tailor { Fabric }
import ./world { World }

// `fabric` was sewn from the pattern `sewn`, and there's a guest's fabric for each Shape.
// `kept_fabrics` were sewn from `kept_sewn`, which are the hangar's balloons on the far shore.
pub type Painter {
  sewn: Pattern,
  fabric: Fabric,
  guest_fabrics: List<Fabric>,
  kept_sewn: List<Pattern> = [],
  kept_fabrics: List<Fabric> = [],
}

pub fn Painter.new(festival: World) -> Painter {
  bag = festival.craft.inside.bag
  guest_fabrics = Shape.all.map(shape => sew_guest(shape.pattern()))
  Painter { sewn: bag.pattern, fabric: tailor.sew(bag), guest_fabrics }
}

fn sew_guest(drawn: Pattern) -> Fabric { tailor.sew(Envelope(drawn), sharpness: 4) }

// Puts these kept drawings on the far shore, in place of those that were there.
pub fn Painter.invite(edit self, drawings: [Pattern]) {
  require drawings.size <= guests.kept_pitches.size

  if drawings == @kept_sewn { return }
  (@kept_sewn, @kept_fabrics) = (drawings, drawings.map(drawn => sew_guest(drawn)))
}

// `nib` is where the keyboard's pen is on the paper.
pub fn Painter.draw(edit self, festival: World, nib: Vec2?, canvas: HTMLCanvasElement) {
  bag = festival.craft.inside.bag
  if bag.pattern != @sewn { (@sewn, @fabric) = (bag.pattern, tailor.sew(bag)) }

  var frame = Frame(canvas)
  stage = festival.stage(vec2(F32(frame.width), F32(frame.height)))
  far = layer(edit frame, (edit pass) => @draw_far(edit pass, festival, stage))
  near = layer(edit frame, (edit pass) => {
    @draw_near(edit pass, festival, stage)
    if nib is some(point) {
      paper.draw_nib(edit pass, festival.pose().to_world(point), stage.pixel)
    }
  })

  scene = layer(edit frame, (edit pass) => {
    pass.fill(pixel => lake.scene_at(pixel.uv, far, near, stage))
  })

  film.develop(frame, scene)
}

fn layer(edit frame: Frame, draw: fn(edit RenderPass)) -> Texture {
  frame.render_to_texture(frame.width, frame.height, transparent, draw)
}

fn Painter.draw_far(self, edit pass: RenderPass, festival: World, stage: Stage) {
  pass.camera = stage.far
  pass.fill(pixel => sky.backdrop(pixel.position_2d(), stage))
  lights.draw(
    edit pass,
    fireworks.salute(festival.game.round, festival.since_hover, stage.far.size.x),
  )
  cheer = smoothstep(4, 3.6, festival.since_hover)
  for index, shape in Shape.all {
    guests.draw(edit pass, shape, @guest_fabrics[index], cheer, stage)
  }

  for index, fabric in @kept_fabrics {
    guests.draw_kept(edit pass, guests.kept_pitches[index], fabric, cheer, stage)
  }

  pass.fill_with_alpha(:premultiplied, pixel => shore.color_at(pixel.position_2d(), stage))
}

fn Painter.draw_near(self, edit pass: RenderPass, festival: World, stage: Stage) {
  pose = festival.pose()
  pass.camera = stage.near
  if festival.close_up < 0.5 {
    lights.draw(edit pass, mark.lights_of(festival.game, stage.time))
  }

  rigging.draw_mooring(edit pass, pose, stage)
  if festival.close_up > 0.01 {
    paper.draw(edit pass, festival.craft.inside.bag, pose, festival.close_up, stage.pixel)
  }

  silk.draw(edit pass, festival, @fabric, stage.time)
  lights.draw(edit pass, festival.motes.lights(festival.cloth, pose, festival.close_up))
  rigging.draw_basket(edit pass, festival.craft, pose, stage)
}
