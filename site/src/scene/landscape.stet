// The sea, and the islands shaded by what their junctions believe.
import gpu
import graphics as g
import shading {
  Rgb, Rgba, Vec2, abs, exp, floor, fract, noise, rgb, rgba, saturate, sin, smoothstep, transparent,
  vec2, vec3,
}
import ../moods { Mood }
import ../stage { Stage }
import ./ground { Ground }
import ./palette

// The way that the moonlight falls.
const moonward = vec2(-0.6, -0.8)

pub type Landscape {
  pub ground: g.Texture,
  pub beliefs: g.Texture,
  pub stage: Stage,
  pub time: F32,
}

data Peg { at: Vec2, level: F32, leaning: F32, lost: F32 }

// Spreads the junctions' moods over the map. They vary slowly, so a small texture holds them.
pub fn spread_beliefs(edit frame: g.Frame, stage: Stage, moods: [Mood]) -> g.Texture {
  pegs = gpu.Buffer.of(List.filled_by(moods.size, id => {
    mood = moods[id]
    Peg { at: stage.spot(id), level: mood.level, leaning: mood.leaning, lost: mood.lost }
  }))

  frame.render_to_texture(
    frame.width.ceil_div(4),
    frame.height.ceil_div(4),
    transparent,
    (edit pass) => {
      pass.camera = stage.camera
      pass.fill_with_alpha(:replace, pixel => belief_at(pixel.position_2d(), pegs.items()))
    },
  )
}

// The nearest junction counts for so much that the ground beneath it has just its own level.
fn belief_at(at: Vec2, pegs: [Peg]) -> Rgba {
  var sum = transparent
  for peg in pegs {
    weight = (100 / ((at - peg.at).length_squared() + 24)).powi(4)
    sum += rgba(peg.level, peg.leaning, peg.lost, 1) * weight
  }

  sum / sum.a
}

pub fn Landscape.color_at(self, at: Vec2, pixel_size: F32) -> Rgb {
  here = @ground_at(at)
  var color = @sea(at, here)
  color = color.mix(sand(here), smoothstep(-pixel_size, pixel_size, here.sandbar))
  if here.coast > -pixel_size {
    color = color.mix(@land(at, here, pixel_size), smoothstep(-pixel_size, pixel_size, here.coast))
  }

  color.mix(palette.fog * 0.22, @fog(at, here))
}

fn Landscape.ground_at(self, at: Vec2) -> Ground { Ground.read_from(@ground, @stage.uv(at)) }
fn Landscape.belief(self, at: Vec2) -> Rgba { @beliefs.sample(@stage.uv(at)) }

// An island swells into a mountain as its junctions count upward.
fn Landscape.altitude(self, at: Vec2) -> F32 {
  here = @ground_at(at)
  dome = 1 - exp(max(here.coast, 0) * -0.2)
  dome * (0.45 + here.relief * 0.8) * (1.6 + @belief(at).r * 0.75)
}

fn Landscape.land(self, at: Vec2, here: Ground, pixel_size: F32) -> Rgb {
  altitude = @altitude(at)
  slope =
    vec2(@altitude(at + vec2(0.2, 0)) - altitude, @altitude(at + vec2(0, 0.2)) - altitude) / 0.2
  moonlight = saturate(vec3(-slope.x, -slope.y, 1).normalize_or_zero().dot(vec3(-0.48, -0.64, 0.6)))

  belief = @belief(at)
  tint = terraces(belief.r + (here.wander - 0.5) * 0.7).mix(palette.fog * 0.3, belief.b)
  contour = smoothstep(pixel_size * 1.1, 0, abs(fract(altitude) - 0.5) / max(slope.length(), 0.01))
  beach = smoothstep(0.55, 0.1, here.coast)
  tint * (0.045 + moonlight * moonlight * 0.46 + contour * 0.13) + (tint + 0.15) * (beach * 0.3)
}

// Each hop is a terrace of one color, with a lit lip and a shadow at its foot.
fn terraces(level: F32) -> Rgb {
  (step, rise) = (floor(level), fract(level))
  above = smoothstep(0.485, 0.515, rise)
  lip = above * smoothstep(0.6, 0.5, rise)
  foot = (1 - above) * smoothstep(0.25, 0.5, rise)
  palette.of_level(step + above) * (1 + lip * 0.5 - foot * 0.4)
}

fn sand(here: Ground) -> Rgb {
  dry = rgb(0.012, 0.03, 0.042).mix(rgb(0.06, 0.062, 0.06), smoothstep(0, 3.5, here.sandbar))
  dry * (0.35 + here.relief) + rgb(0.05, 0.08, 0.1) * smoothstep(0.35, 0, here.sandbar)
}

fn Landscape.sea(self, at: Vec2, here: Ground) -> Rgb {
  offshore = max(-max(here.coast, here.sandbar), 0)
  belief = @belief(at)
  shallows = rgb(0.002, 0.028, 0.048).mix(rgb(0.03, 0.004, 0.028), belief.g)
  water = rgb(0.0012, 0.0035, 0.012) + shallows * exp(offshore * -0.22) * (0.6 + here.wander * 0.8)

  // Waves roll in along the coast's own outline.
  crest = saturate(sin(offshore * 3 + @time * 1.1 + here.wander * 5)).powi(12)
  surf = rgb(0.05, 0.11, 0.15) * (crest * exp(offshore * -0.55) * 0.6)
  swell = noise(at * vec2(0.22, 1.3) + vec2(@time * 0.12, here.wander * 3))
    * noise(at * vec2(0.3, 0.9) - vec2(@time * 0.1, @time * 0.2))
  glints = rgb(0.003, 0.009, 0.018) * smoothstep(0.35, 0.8, swell)

  // A higher island casts a longer shadow.
  shadow = smoothstep(-1.2, 1.2, @ground_at(at + moonward * (0.6 + belief.r * 0.3)).coast)
  (water + surf + glints) * (1 - shadow * 0.65)
}

// Fog rolls over the junctions that have given up.
fn Landscape.fog(self, at: Vec2, here: Ground) -> F32 {
  cover = @belief(at).b * smoothstep(-7, 1, here.coast)
  if cover < 0.004 { return 0 }
  wisps = noise(at * vec2(0.07, 0.16) + vec2(@time * 0.09, 0)) * 0.65
    + noise(at * vec2(0.19, 0.42) + vec2(@time * 0.2, 5)) * 0.35
  cover * smoothstep(0.3, 0.85, wisps) * 0.75
}
