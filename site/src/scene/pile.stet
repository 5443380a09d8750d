// The pile of dropped parcels, which has one crate for each. The crates shrink to make room.
import gpu
import graphics as g
import math { pi }
import shading { Quad, Rgba, Vec2, abs, floor, fract, random, sin, smoothstep, sqrt, vec2 }
import ../chart
import ../stage { Stage }
import ../traffic { fall_time }
import ../world { World }
import ./palette
import ./parcels { Crate }

const widest: F32 = 23

// `foot` is the middle of its bottom edge.
pub data Pile { foot: Vec2, count: F32 }

pub fn Pile.new(stage: Stage, count: Int) -> Pile {
  Pile { foot: stage.place(chart.pile_at) + vec2(0, 1), count: F32(count) }
}

fn Pile.crate_size(self) -> F32 { min(2, widest / (2 * sqrt(@count) + 1)) }

// The pile grows in shells, each laid over the last from both sides of the foot up to the peak.
// `slot` and `number_in` are each other's inverses. A slot's x counts from the middle, and its y
// up.
pub fn slot(number: F32) -> Vec2 {
  shell = floor(sqrt(number + 0.5))
  within = number - shell * shell
  row = floor(within / 2)
  vec2((shell - row) * (if within == row * 2 { -1 } else { 1 }), row)
}

fn number_in(column: F32, row: F32) -> F32 {
  shell = row + abs(column)
  shell * shell + row * 2 + (if column > 0 { 1 } else { 0 })
}

pub fn Pile.center_of(self, number: Int) -> Vec2 {
  place = slot(F32(number))
  @foot + vec2(place.x, -0.5 - place.y) * @crate_size()
}

pub fn draw(edit pass: g.RenderPass, world: World, stage: Stage) {
  pass.draw_quads(
    gpu.Buffer.of([Pile(stage, world.traffic.landed())]),
    :alpha,
    heap => Quad.rectangle(heap.foot - vec2(0, widest * 0.3), vec2(widest, widest * 0.6), 0),
    (pixel, heap) => heap.color_at(pixel.position_2d()),
  )

  parcels.draw_crates(edit pass, in_the_air(world, stage))
}

pub fn in_the_air(world: World, stage: Stage) -> List<Crate> {
  (falls, landed) = (world.traffic.falls, world.traffic.landed())
  List.filled_by(falls.size, order => {
    share = F32(world.network.now - falls[order].began) / F32(fall_time)
    toss(stage.place(falls[order].from), Pile(stage, landed).center_of(landed + order), share)
  })
}

// A dropped parcel is thrown over the sea, and looks larger at the top of its flight.
fn toss(from: Vec2, to: Vec2, share: F32) -> Crate {
  height = sin(share * F32(pi))
  Crate {
    at: from.mix(to, smoothstep(0, 1, share)) - vec2(0, height * (6 + (to - from).length() * 0.1)),
    spin: share * 14,
    color: palette.spent * (1 - share * 0.6),
    size: 0.62 + height * 0.3,
  }
}

fn Pile.color_at(self, at: Vec2) -> Rgba? {
  cell = vec2(at.x - @foot.x, @foot.y - at.y) / @crate_size() + vec2(0.5, 0)
  number = number_in(floor(cell.x), floor(cell.y))
  if cell.y < 0 or number >= @count { return none }

  // Each crate lies a little askew, with its own shade, and has a strap round heap.
  luck = random(number.to_int_clamped(0, 1_000_000_000))
  offset = (cell.map(fract) - 0.5).rotate(shading.direction((luck - 0.5) * 0.4))
  strap = smoothstep(0.09, 0.05, min(abs(offset.x), abs(offset.y)))
  wood = palette.spent.mix(palette.parcel, fract(luck * 17) * 0.55) * (0.45 + offset.y * 0.35)
  (wood * (1 - strap * 0.55) * smoothstep(0.47, 0.39, offset.max_abs_component())).with_alpha(
    smoothstep(0.54, 0.47, offset.max_abs_component())
  )
}
