// The destination is a lighthouse, whose beams sweep the islands. It flares at each delivery.
import gpu
import graphics as g
import shading { Quad, Rgba, Vec2, direction, exp, rgb, smoothstep }
import ../stage { Stage }
import ../world { World }
import ./palette

const reach: F32 = 75

data Lamp { at: Vec2, aim: Vec2, flare: F32 }

pub fn draw(edit pass: g.RenderPass, world: World, stage: Stage) {
  lamp = Lamp {
    at: stage.spot(world.network.destination),
    aim: direction(world.seconds() * 0.42),
    flare: exp(F32(world.network.now - world.traffic.last_delivery) / -14),
  }

  pass.draw_quads(
    gpu.Buffer.of([lamp]),
    :add,
    light => Quad.square(light.at, reach),
    (pixel, light) => light.color_at(pixel.position_2d()),
  )
}

fn Lamp.color_at(self, at: Vec2) -> Rgba {
  (distance, off_aim) = ((at - @at).length(), (at - @at).cross(@aim).abs())
  spread = 0.7 + distance * 0.13
  beam = smoothstep(spread, spread * 0.25, off_aim) * exp(distance / -17)
    * smoothstep(reach, 30, distance)
  halo = exp(distance / -2) * (1.7 + @flare * 1.2)

  // Dim yellow over the dark sea would look muddy, so the beam cools as it fades.
  tint = rgb(1, 0.9, 0.55).mix(rgb(0.2, 0.55, 0.9), smoothstep(6, 30, distance))
  (tint * (beam * 0.34) + palette.lighthouse * halo).opaque()
}
