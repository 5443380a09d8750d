// Each junction's direction is a run of chevrons toward the neighbor that it believes. A loop
// burns.
import gpu
import graphics as g
import shading { Rgba, Vec2, abs, exp, fract, smoothstep, white }
import ../arc { Arc }
import ../rules/loops
import ../stage { Stage }
import ../world { World }
import ./palette

data Direction { arc: Arc, leaning: F32 }

pub fn draw_directions(edit pass: g.RenderPass, world: World, stage: Stage) {
  var directions = List<Direction>()
  for id, next in world.network.directions() {
    via = next else continue
    arc = stage.place_arc(world.lanes.arc(id, via))
    directions.push(Direction { arc, leaning: world.moods[id].leaning })
  }

  time = world.seconds()
  pass.draw_quads(
    gpu.Buffer.of(directions),
    :alpha,
    direction => direction.arc.quad(1),
    (pixel, direction) => direction.color_at(pixel.position_2d(), time),
  )
}

fn Direction.color_at(self, at: Vec2, time: F32) -> Rgba? {
  on_arc = @arc.locate(at)
  (along, across) = (on_arc.x, abs(on_arc.y))
  if not 0 < along < @arc.length() { return none }
  from_point = abs(fract((along + across * 1.1) / 4.2 - time * 0.6) - 0.5) * 4.2
  chevron = smoothstep(0.3, 0.14, from_point) * smoothstep(0.72, 0.58, across)
  line = smoothstep(0.2, 0.06, across)
  (palette.sound * 0.48).mix(palette.leaning * 1.1, @leaning).with_alpha(max(chevron, line))
}

// The marks come straight from this tick's loops, with no fading, so none outlasts its loop.
fn burning_arcs(world: World, stage: Stage) -> List<Arc> {
  spec steps = loops.all_steps(world.network.directions())
  claim result.size == steps.size
  claim every at, step in steps {
    identical((result[at].from, result[at].to), (stage.spot(step.0), stage.spot(step.1)))
  }

  loops.all_steps(world.network.directions())
    .map(((from, to)) => stage.place_arc(world.lanes.arc(from, to)))
}

pub fn draw_loops(edit pass: g.RenderPass, world: World, stage: Stage) {
  time = world.seconds()
  pass.draw_quads(
    gpu.Buffer.of(burning_arcs(world, stage)),
    :add,
    arc => arc.quad(3),
    (pixel, arc) => burn(arc, pixel.position_2d(), time),
  )
}

fn burn(arc: Arc, at: Vec2, time: F32) -> Rgba {
  on_arc = arc.locate(at)
  (along, across) = (on_arc.x, abs(on_arc.y))
  surge = fract(along / arc.length() * 2 - time * 1.6).powi(3)
  core = smoothstep(0.5, 0.22, across) * (1.5 + surge * 2.2)
  aura = exp(across * -1.3) * smoothstep(3, 1.5, across) * 0.5
  ends = smoothstep(-0.5, 1.5, min(along, arc.length() - along))
  (palette.burning * (core + aura) + white * (core * 0.1)).with_alpha(ends)
}
