// Parcels are amber crates with tails of light. They redden as they use up their hops.
import gpu
import graphics as g
import shading { Quad, Rgb, Rgba, Vec2, exp, smoothstep }
import ../arc { Arc }
import ../rules/loops
import ../rules/parcel { Parcel, hop_limit }
import ../stage { Stage }
import ../traffic
import ../world { World }
import ./palette

pub data Crate { at: Vec2, spin: F32, color: Rgb, size: F32 = 0.62 }

// The light behind a parcel that's `head` along an arc, or beyond its end.
data Tail { arc: Arc, head: F32, length: F32, color: Rgb }

fn color_of(moving: Parcel) -> Rgb {
  palette.parcel.mix(palette.spent, smoothstep(F32(hop_limit) * 0.5, 0, F32(moving.hops_left)))
}

pub fn draw(edit pass: g.RenderPass, world: World, stage: Stage) {
  pass.draw_quads(
    gpu.Buffer.of(tails(world, stage)),
    :add,
    tail => tail.arc.quad(1),
    (pixel, tail) => tail.color_at(pixel.position_2d()),
  )

  time = world.seconds()
  draw_crates(edit pass, world.traffic.post.parcels.map(moving => Crate {
    at: stage.place(traffic.position(moving, world.lanes, time)),
    spin: F32(moving.serial % 7) + time * 2,
    color: color_of(moving),
  }))
}

pub fn draw_crates(edit pass: g.RenderPass, crates: [Crate]) {
  pass.draw_quads(
    gpu.Buffer.of(crates),
    :alpha,
    crate => Quad.square(crate.at, crate.size * 2),
    (pixel, crate) => crate.color_at(pixel.position_2d()),
  )
}

// A dark edge keeps a crate distinct, even inside a loop's glare.
fn Crate.color_at(self, at: Vec2) -> Rgba {
  reach = (at - @at).rotate(shading.direction(@spin)).max_abs_component() / @size
  (@color * (smoothstep(1.05, 0.85, reach) * 2.4)).with_alpha(smoothstep(1.4, 1.15, reach))
}

// A tail reaches back round the corner, onto the leg before. It's longer in a loop.
fn tails(world: World, stage: Stage) -> List<Tail> {
  marked = world.network.loops()
  var all = List<Tail>()
  for moving in world.traffic.post.parcels {
    if moving.from == moving.to { continue }
    arc = stage.place_arc(traffic.lane_of(moving, world.lanes))
    length: F32 = if loops.is_marked(marked, moving.from) { 6 } else { 2.4 }
    tail = Tail {
      arc,
      head: arc.length() * traffic.share_of_leg(moving),
      length,
      color: color_of(moving),
    }

    all.push(tail)
    if moving.came_from != moving.from {
      before = stage.place_arc(world.lanes.arc(moving.came_from, moving.from))
      all.push(Tail { ..tail, arc: before, head: before.length() + tail.head })
    }
  }

  all
}

fn Tail.color_at(self, at: Vec2) -> Rgba? {
  on_arc = @arc.locate(at)
  if not 0 < on_arc.x < min(@head, @arc.length()) { return none }
  strength = exp((on_arc.x - @head) / @length)
  across = on_arc.y / (0.14 + strength * 0.34)
  (@color * 1.7).with_alpha(strength * exp(-across * across))
}
