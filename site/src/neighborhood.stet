// Where the names of a junction's neighbors go, and the room that its card has to leave for them.
// All of it is in the window's CSS pixels.
import shading { Vec2, vec2 }
import ./chart { Place }
import ./stage { Stage }

// As style.css sets them, no name reaches farther than this from its middle, and no card needs more
// room than this.
const name_reach = vec2(40, 10)
fn card_size(neighbor_count: Int) -> Vec2 { vec2(320, 105 + 20 * F32(neighbor_count)) }

pub data Area { top_left: Vec2, size: Vec2 }

// The middle of a neighbor's name. It's above or below, whichever is off the link from `place`.
pub fn name_at(stage: Stage, place: Place, neighbor: Place) -> Vec2 {
  at = stage.to_window(neighbor.at())
  offset = vec2(0, stage.ring_radius_in_pixels(:clearance) + name_reach.y)
  if at.y < stage.to_window(place.at()).y { at - offset } else { at + offset }
}

// What a junction's card stays out of. Long links can leave no room round the whole neighborhood,
// and then it's better to cover a neighbor than to cut the card short.
pub fn kept_clear(stage: Stage, place: Place, neighbors: [Place]) -> Area {
  whole = area(stage, place, neighbors)
  room = whole.top_left.max(stage.camera.size * stage.scale - whole.top_left - whole.size)
  needed = card_size(neighbors.size)
  if room.x >= needed.x or room.y >= needed.y { whole } else { area(stage, place, []) }
}

// The smallest rectangle round a junction, its neighbors and their names.
fn area(stage: Stage, place: Place, neighbors: [Place]) -> Area {
  (at, disc) = (stage.to_window(place.at()), vec2(1, 1) * stage.ring_radius_in_pixels(:clearance))
  var low = at - disc, high = at + disc
  for neighbor in neighbors {
    (spot, name) = (stage.to_window(neighbor.at()), name_at(stage, place, neighbor))
    low = low.min(spot - disc).min(name - name_reach)
    high = high.max(spot + disc).max(name + name_reach)
  }

  Area { top_left: low, size: high - low }
}
