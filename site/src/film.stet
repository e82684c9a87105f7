// Develops the finished scene: bright things glow, and fade gently to white.
import graphics { Frame, Texture }
import shading { Rgb, Vec2, black, exp, transparent, vec2 }
import ./figures { hash }

pub fn develop(take frame: Frame, scene: Texture) {
  aspect = F32(frame.width) / F32(frame.height)
  close = blurred(edit frame, scene, vec2(0.0022 / aspect, 0.0022), 3)
  wide = blurred(edit frame, close, vec2(0.016 / aspect, 0.016), 8)
  frame.render_to_screen(black, (edit pass) => pass.fill(pixel => {
    light = scene.sample(pixel.uv) + close.sample(pixel.uv) * 0.14 + wide.sample(pixel.uv) * 0.17
    vignette = 1.1 - (pixel.uv - 0.5).length_squared() * 0.7

    // A little grain keeps the dark sky from showing bands.
    grain = 0.98 + hash(vec2(pixel.x, pixel.y)) * 0.04
    exposed(light.rgb() * vignette * grain)
  }))
}

fn exposed(light: Rgb) -> Rgb {
  spill = max(light.r + light.g + light.b - 2, 0) * 0.04
  (light + spill).map(amount => 1 - exp(-amount))
}

fn blurred(edit frame: Frame, picture: Texture, spacing: Vec2, shrink: Int) -> Texture {
  across = smeared(edit frame, picture, vec2(spacing.x, 0), shrink)
  smeared(edit frame, across, vec2(0, spacing.y), shrink)
}

fn smeared(edit frame: Frame, picture: Texture, spacing: Vec2, shrink: Int) -> Texture {
  (width, height) = (max(frame.width / shrink, 1), max(frame.height / shrink, 1))
  frame.render_to_texture(width, height, transparent, (edit pass) => pass.fill(pixel => {
    var sum = black
    for tap in -6..=6 {
      sum += picture.sample(pixel.uv + spacing * F32(tap)).rgb() * exp(F32(tap * tap) * -0.09)
    }

    sum / 5.87
  }))
}
