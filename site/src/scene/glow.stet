// The last steps of a frame: bright things bleed light, and the brightest fade toward white.
import graphics as g
import shading { Rgb, Vec2, black, exp, gray, smoothstep, transparent, vec2 }
import ../stage { Stage }

// Samples are this far apart on the stage.
const spacing: F32 = 0.55

// A blur of the picture's highlights, made across and then down.
pub fn of(edit frame: g.Frame, picture: g.Texture, stage: Stage) -> g.Texture {
  (width, height) = (frame.width.ceil_div(4), frame.height.ceil_div(4))
  stride = vec2(spacing, spacing) / stage.camera.size
  bright = frame.render_to_texture(width, height, transparent, (edit pass) => {
    pass.fill(pixel => highlights(picture, pixel.uv, stride * 0.25))
  })

  across = frame.render_to_texture(width, height, transparent, (edit pass) => {
    pass.fill(pixel => blur(bright, pixel.uv, vec2(stride.x, 0)))
  })

  frame.render_to_texture(width, height, transparent, (edit pass) => {
    pass.fill(pixel => blur(across, pixel.uv, vec2(0, stride.y)))
  })
}

// Four samples keep a thin line from flickering as it moves between this small texture's pixels.
fn highlights(picture: g.Texture, uv: Vec2, reach: Vec2) -> Rgb {
  other = vec2(reach.x, -reach.y)
  sum = picture.sample(uv + reach)
    + picture.sample(uv - reach)
    + picture.sample(uv + other)
    + picture.sample(uv - other)
  color = sum.rgb() / 4
  color * smoothstep(0.45, 1.2, max(color.r, max(color.g, color.b)))
}

fn blur(texture: g.Texture, uv: Vec2, stride: Vec2) -> Rgb {
  var sum = black
  for step in -8..=8 {
    sum += texture.sample(uv + stride * F32(step)).rgb() * exp(F32(step * step) / -24)
  }

  sum / 8.6
}

// Light that's too bright for one channel spills into the others, as it does on film.
pub fn develop(light: Rgb, uv: Vec2) -> Rgb {
  spill = gray(max(max(light.r, max(light.g, light.b)) - 1, 0) * 0.1)
  vignette = 1.35 - (uv - 0.5).length_squared() * 0.9
  ((light + spill) * vignette).map(amount => 1 - exp(-amount))
}
