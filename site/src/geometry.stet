// A few measurements in the plane, for the pointer and the shaders.
import shading { Vec2, saturate }

pub fn distance_to_segment(at: Vec2, from: Vec2, to: Vec2) -> F32 {
  along = saturate((at - from).dot(to - from) / max((to - from).length_squared(), 0.000001))
  (at - from.mix(to, along)).length()
}

// Segments that only touch don't count.
pub fn segments_cross(a: Vec2, b: Vec2, c: Vec2, d: Vec2) -> Bool {
  straddles(a, b, c, d) and straddles(c, d, a, b)
}

// Whether c and d are on opposite sides of the line through a and b.
fn straddles(a: Vec2, b: Vec2, c: Vec2, d: Vec2) -> Bool {
  (b - a).cross(c - a) * (b - a).cross(d - a) < 0
}
