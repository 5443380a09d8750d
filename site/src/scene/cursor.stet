// Shows what the pointer is about to do.
import gpu
import graphics as g
import shading { Quad, Rgb, Rgba, Vec2, abs, exp, smoothstep }
import ../geometry
import ../hand { Hand, brush_radius }
import ../stage { Stage }
import ../world { World }
import ./palette

// The outline of everything within `radius` of a segment, which is a circle if its ends meet.
data Outline { from: Vec2, to: Vec2, radius: F32, color: Rgb }

pub fn draw(edit pass: g.RenderPass, world: World, pointer: Hand, stage: Stage) {
  (from, to, radius) = target(world, pointer) else return
  outline = Outline {
    from: stage.place(from),
    to: stage.place(to),
    radius,
    color: palette.of_tool(pointer.tool),
  }

  pass.draw_quads(
    gpu.Buffer.of([outline]),
    :add,
    shape => Quad.square(
      shape.from.mix(shape.to, 0.5),
      (shape.to - shape.from).length() / 2 + radius + 1,
    ),
    (pixel, shape) => shape.color_at(pixel.position_2d()),
  )
}

fn target(world: World, pointer: Hand) -> (Vec2, Vec2, F32)? {
  at = try pointer.at
  if pointer.tool.is_brush() { return (at, at, brush_radius) }
  if pointer.tool == :cut {
    if pointer.is_long_press() { return none }
    link = try hand.link_near(world, at)
    return (link.a.at(), link.b.at(), 1.2)
  }

  // A link that's being drawn is thin until it reaches a junction that it can join.
  if pointer.new_link() is some(link) and link.is_buildable() {
    return (link.a.at(), link.b.at(), 1.2)
  }

  if pointer.anchor() is some(anchor) { return (anchor.at(), at, 0.1) }
  place = try hand.place_near(at)
  (place.at(), place.at(), 3.8)
}

fn Outline.color_at(self, at: Vec2) -> Rgba {
  outside = geometry.distance_to_segment(at, @from, @to) - @radius
  fill = if outside < 0 { 0.03 + exp(outside * 0.9) * 0.14 } else { 0 }
  @color.with_alpha(max(smoothstep(0.24, 0.06, abs(outside)), fill))
}
