// Each junction is a disc that shows the distance that it believes.
import gpu
import graphics as g
import shading { Quad, Rgba, Vec2, abs, rgb, smoothstep, white }
import ../stage { Stage }
import ../world { World }
import ./numerals
import ./palette

data Disc { at: Vec2, radius: F32, distance: F32, leaning: F32, lost: F32, flash: F32 }

pub fn draw(edit pass: g.RenderPass, world: World, stage: Stage, strip: g.Texture) {
  discs = List.filled_by(world.moods.size, id => {
    mood = world.moods[id]
    Disc {
      at: stage.spot(id),
      radius: stage.junction_radius() * (1 + mood.flash * 0.22),
      distance: F32(world.network.junctions[id].mind.route.distance),
      leaning: mood.leaning,
      lost: mood.lost,
      flash: mood.flash,
    }
  })

  pass.draw_quads(
    gpu.Buffer.of(discs),
    :alpha,
    disc => Quad.square(disc.at, disc.radius * 1.5),
    (pixel, disc) => disc.color_at(pixel, strip),
  )
}

fn Disc.color_at(self, pixel: g.Fragment, strip: g.Texture) -> Rgba {
  offset = (pixel.position_2d() - @at) / @radius
  blur = pixel.width_of(here => here.position_2d().x) / @radius * 0.7
  ink = numerals.ink(strip, @distance, offset)

  edge = palette.sound.mix(palette.leaning, @leaning).mix(palette.fog * 0.7, @lost)
  night = rgb(0.004, 0.007, 0.018)
  (face, figure) = if @distance == 0 {
    (palette.lighthouse, night)
  } else {
    (night + edge * (@flash * 0.3), edge.mix(white, 0.6))
  }

  rim = smoothstep(0.06 + blur, 0.06 - blur, abs(offset.length() - 0.94))
  inside = smoothstep(1 + blur, 1 - blur, offset.length())
  shadow = smoothstep(1.45, 0.9, offset.length()) * 0.55
  (face.mix(figure, ink).mix(edge, rim) * inside).with_alpha(max(inside, shadow))
}
