// A piece of a circle between two points, along which a route is drawn and its parcels travel.
import shading { Quad, Vec2, abs, cos, sin, vec2 }

// `bow` is the angle at which the arc leaves the straight line, to one side or the other.
pub data Arc { from: Vec2, to: Vec2, bow: F32 }

// A straight line is taken as a very large circle.
fn Arc.angle(self) -> F32 { max(abs(@bow), 0.01) }
fn Arc.radius(self) -> F32 { (@to - @from).length() / 2 / sin(@angle()) }
fn Arc.forward(self) -> Vec2 { (@to - @from).normalize_or_zero() }

fn Arc.outward(self) -> Vec2 {
  @forward().perpendicular() * (if @bow < 0 { -1 } else { 1 })
}

fn Arc.center(self) -> Vec2 {
  @from.mix(@to, 0.5) - @outward() * (@radius() * cos(@angle()))
}

// The same curve, from its other end.
pub fn Arc.reversed(self) -> Arc { Arc { from: @to, to: @from, bow: -@bow } }

pub fn Arc.length(self) -> F32 { 2 * @angle() * @radius() }

// The point that's this share of the way along.
pub fn Arc.point(self, share: F32) -> Vec2 {
  turn = (share * 2 - 1) * @angle()
  @center() + (@forward() * sin(turn) + @outward() * cos(turn)) * @radius()
}

// How far along the arc a point is (x), and how far it is to one side (y).
pub fn Arc.locate(self, at: Vec2) -> Vec2 {
  offset = at - @center()
  turn = offset.dot(@forward()).atan2(offset.dot(@outward()))
  vec2((turn + @angle()) * @radius(), offset.length() - @radius())
}

// A rectangle round the arc, with this much to spare.
pub fn Arc.quad(self, margin: F32) -> Quad {
  rise = @radius() * (1 - cos(@angle()))
  Quad {
    center: @from.mix(@to, 0.5) + @outward() * (rise / 2),
    across: (@to - @from) / 2 + @forward() * margin,
    down: @forward().perpendicular() * (rise / 2 + margin),
  }
}
