// The shape of the islands, which never changes, and so is worked out once for each size of window.
import gpu
import graphics as g
import shading { Rgba, Vec2, exp, ln, noise, rgba, transparent, vec2 }
import ../chart
import ../geometry
import ../stage { Stage }

// `coast` and `sandbar` are distances inland, and are negative at sea. `relief` and `wander` are
// noise from 0 to 1, for crags and for the edges of terraces.
pub data Ground { coast: F32, sandbar: F32, relief: F32, wander: F32 }

pub fn Ground.read_from(texture: g.Texture, uv: Vec2) -> Ground {
  texel = texture.sample(uv)
  Ground { coast: texel.r, sandbar: texel.g, relief: texel.b, wander: texel.a }
}

// The land is a thick stroke along each link that isn't a bridge.
data Ridge { from: Vec2, to: Vec2 }

pub fn bake(stage: Stage, width: g.Extent, height: g.Extent) -> g.Texture {
  on_land = chart.links.filter(link => not link.is_bridge())
  ridges = gpu.Buffer.of(on_land.map(link => Ridge { from: link.a.at(), to: link.b.at() }))
  pile = stage.place(chart.pile_at)
  pixel_size = stage.camera.size / vec2(F32(width), F32(height))
  texture = g.create_writable_texture(width, height)
  texture.fill((column, row) => {
    at = stage.camera.top_left + (vec2(F32(column), F32(row)) + 0.5) * pixel_size
    ground_at(stage.unplace(at), ridges.items(), at - pile)
  })

  texture
}

// The sandbar is measured on the stage, so that it lies level under the pile in any window.
fn ground_at(at: Vec2, ridges: [Ridge], from_pile: Vec2) -> Rgba {
  // Adding up exponentials gives a smooth minimum, which rounds off the bays between ridges.
  var nearness: F32 = 1e-30
  for ridge in ridges {
    nearness += exp(geometry.distance_to_segment(at, ridge.from, ridge.to) / -1.5)
  }

  inland = ln(nearness) * 1.5

  // However deep a bay is, it stops short of the links.
  ragged = (rough(at * 0.115 + vec2(-7.3, 5.6)) - 0.5) * 11
  coast = inland + 5.4 + max(ragged, ragged * 0.3 - 0.9)
  sandbar = 4.6 - (from_pile * vec2(0.31, 1)).length() + ragged * 0.25
  rgba(coast, sandbar, crags(at * 0.085 + vec2(40, 7)), rough(at * 0.17 + vec2(9, 31)))
}

// Turning by this vector also doubles the scale, and the turn hides the noise's grid.
const next_octave = vec2(1.7, 1.15)

fn rough(at: Vec2) -> F32 {
  var sum: F32 = 0, weight: F32 = 0.52, point = at
  for _ in 0..5 {
    sum += noise(point) * weight
    (point, weight) = (point.rotate(next_octave), weight * 0.42)
  }

  sum
}

// Folding the noise at its middle makes sharp crests.
fn crags(at: Vec2) -> F32 {
  var sum: F32 = 0, weight: F32 = 0.56, point = at
  for _ in 0..4 {
    sum += (1 - (noise(point) * 2 - 1).abs()) * weight
    (point, weight) = (point.rotate(next_octave), weight * 0.33)
  }

  sum
}
