// Rings that spread from wherever the world was just changed, to draw the eye there.
import gpu
import graphics as g
import shading { Quad, Rgb, Rgba, Vec2, exp }
import ../stage { Stage }
import ../world { World, ripple_time }
import ./palette

// `age` runs from 0 to 1.
data Ring { at: Vec2, reach: F32, age: F32, color: Rgb }

pub fn draw(edit pass: g.RenderPass, world: World, stage: Stage) {
  rings = world.ripples.map(ripple => Ring {
    at: stage.place(ripple.at),
    reach: if ripple.cause.is_brush() { 7 } else { 17 },
    age: F32(ripple.age) / F32(ripple_time),
    color: palette.of_tool(ripple.cause),
  })

  pass.draw_quads(
    gpu.Buffer.of(rings),
    :add,
    ring => Quad.square(ring.at, ring.reach + 2),
    (pixel, ring) => ring.color_at(pixel.position_2d()),
  )
}

fn Ring.color_at(self, at: Vec2) -> Rgba {
  ahead = (at - @at).length() - @reach * (1 - (1 - @age).powi(3))
  wave = if ahead > 0 { exp(ahead * -5) } else { exp(ahead * 1.1) }
  (@color * 1.6).with_alpha(wave * (1 - @age).powi(2))
}
