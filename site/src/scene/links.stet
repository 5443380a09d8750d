// The links, whole or cut.
import gpu
import graphics as g
import shading { Quad, Rgba, Vec2, abs, exp, fract, rgb, sin, smoothstep }
import ../stage { Stage }
import ../world { World }
import ./palette

data Cable { from: Vec2, to: Vec2, is_cut: Bool, is_bridge: Bool }

pub fn draw(edit pass: g.RenderPass, world: World, stage: Stage) {
  cables = world.links().map(link => Cable {
    from: stage.place(link.a.at()),
    to: stage.place(link.b.at()),
    is_cut: world.is_cut(link),
    is_bridge: link.is_bridge(),
  })

  time = world.seconds()
  pass.draw_quads(
    gpu.Buffer.of(cables),
    :alpha,
    cable => Quad.stroke(cable.from, cable.to, 2.2),
    (pixel, cable) => cable.color_at(pixel.position_2d(), time),
  )
}

fn Cable.color_at(self, at: Vec2, time: F32) -> Rgba? {
  heading = (@to - @from).normalize_or_zero()
  offset = at - @from.mix(@to, 0.5)
  (along, across) = (abs(offset.dot(heading)), abs(offset.cross(heading)))
  if along > (@to - @from).length() / 2 { return none }

  // A bridge has a deck of planks under its cable.
  half_width: F32 = if @is_bridge { 0.72 } else { 0.34 }
  deck = smoothstep(half_width + 0.08, half_width - 0.08, across)
  plank = if @is_bridge { smoothstep(0.15, 0.3, abs(fract(along * 1.1) - 0.5)) } else { 0 }
  core = smoothstep(0.17, 0.04, across)
  color = (rgb(0.004, 0.008, 0.018) + rgb(0.05, 0.055, 0.075) * plank).mix(palette.cable, core)
  if not @is_cut { return color.with_alpha(max(deck * 0.8, core)) }

  // The middle has fallen away, and a cross smolders where it was.
  stump = smoothstep(2.7, 3, along + across * 0.7)
  cross = smoothstep(0.42, 0.2, abs(along - across)) * smoothstep(1.35, 1.15, max(along, across))
  halo = exp(offset.length() * -1.3) * smoothstep(2.2, 1.4, offset.length())
  ember = palette.cut * (1.6 + sin(time * 3) * 0.4)
  (color * 0.5).mix(ember, 1 - stump).with_alpha(max(deck * stump * 0.7, max(cross, halo)))
}
