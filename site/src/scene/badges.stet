// Shows the remedies. Each one is a colored arc round its junction, and a horizon is also a gate
// across the link that it guards.
import gpu
import graphics as g
import math { pi }
import shading { Quad, Rgb, Rgba, Vec2, abs, black, direction, smoothstep }
import ../rules/mind { Mind, hold_time }
import ../rules/remedies { Remedy }
import ../stage { Stage }
import ../world { World }
import ./palette

// A piece of a ring, which reaches `spread` radians to each side of `facing`.
data Badge { center: Vec2, radius: F32, facing: Vec2, spread: F32, color: Rgb }

pub fn draw(edit pass: g.RenderPass, world: World, stage: Stage) {
  var badges = List<Badge>()
  for id, junction in world.network.junctions {
    center = stage.spot(id)
    badges.extend(ring(junction.mind, center, stage.ring_radius(:remedies)))
    if junction.mind.route.via is some(via) and gate_color(junction.mind) is some(color) {
      facing = (stage.spot(via) - center).normalize_or_zero()
      badges.push(Badge { center, radius: stage.ring_radius(:gate), facing, spread: 0.36, color })
    }

    // A hold-down is a ring that drains away.
    if junction.mind.held_until is some(end) {
      spread = F32(pi) * F32(end - world.network.now) / F32(hold_time)
      color = palette.of_remedy(:hold_down)
      badges.push(Badge {
        center,
        radius: stage.ring_radius(:hold_down),
        facing: shading.vec2(0, -1),
        spread,
        color,
      })
    }
  }

  pass.draw_quads(
    gpu.Buffer.of(badges),
    :alpha,
    badge => Quad.square(badge.center, badge.radius + 0.6),
    (pixel, badge) => badge.color_at(pixel.position_2d()),
  )
}

// The junction's remedies share one ring equally.
fn ring(state: Mind, center: Vec2, radius: F32) -> List<Badge> {
  painted = Remedy.all.filter(remedy => state.remedies.has(remedy))
  List.filled_by(painted.size, order => {
    share = F32(pi) / F32(painted.size)
    facing = direction(share * 2 * F32(order))
    Badge { center, radius, facing, spread: share, color: palette.of_remedy(painted[order]) }
  })
}

fn gate_color(state: Mind) -> Rgb? {
  match state.remedies.horizon {
    :open => none
    :split => palette.of_remedy(:split_horizon)
    :poisoned => palette.of_remedy(:poison_reverse)
  }
}

fn Badge.color_at(self, at: Vec2) -> Rgba {
  offset = at - @center
  turn = abs(offset.cross(@facing).atan2(offset.dot(@facing)))
  outside = shading.vec2(offset.length() - @radius, max(turn - @spread, 0) * @radius).length()
  black.mix(@color, smoothstep(0.34, 0.22, outside)).with_alpha(smoothstep(0.52, 0.3, outside))
}
