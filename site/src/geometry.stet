// A few measurements in the plane, for the pointer and the shaders.
import shading { Vec2, saturate }

pub fn distance_to_segment(at: Vec2, from: Vec2, to: Vec2) -> F32 {
  along = saturate((at - from).dot(to - from) / max((to - from).length_squared(), 0.000001))
  (at - from.mix(to, along)).length()
}

// The nearest of those that are less than `reach` away. A tie goes to the first.
pub fn nearest<T: Copy>(things: [T], reach: F32, distance_to: fn(T) -> F32) -> T? {
  var found: T? = none, least = reach
  for thing in things {
    distance = distance_to(thing)
    if distance < least { (found, least) = (thing, distance) }
  }

  found
}

// A stroke may pause exactly on a link, so an end of the first segment that touches the second
// counts.
pub fn segments_cross(a: Vec2, b: Vec2, c: Vec2, d: Vec2) -> Bool {
  sides(a, b, c, d) < 0 and sides(c, d, a, b) <= 0
}

// This is negative if c and d are on opposite sides of the line through a and b.
fn sides(a: Vec2, b: Vec2, c: Vec2, d: Vec2) -> F32 { (b - a).cross(c - a) * (b - a).cross(d - a) }
