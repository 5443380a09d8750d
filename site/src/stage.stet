// Fits the chart into the window, clear of the words above it and the tools below.
import shading { Camera2d, Vec2, clamp, vec2 }
import ./arc { Arc }
import ./chart
import ./rules/announcement { JunctionId }

// The stage has the chart's units, with (0, 0) in the middle of the chart. In a tall window, the
// chart is given a quarter turn. `scale` is how many CSS pixels there are to a unit.
pub data Stage { camera: Camera2d, scale: F32, is_turned: Bool }

// `window` is in CSS pixels.
pub fn Stage.new(window: Vec2) -> Stage {
  is_turned = window.y >= window.x
  (top_left, bottom) = margins(window)
  room = (window - top_left - vec2(0, bottom)).max(vec2(1, 1))
  needed = if is_turned { vec2(chart.size.y + 6, chart.size.x - 8) } else { chart.size }
  scale = min(room.x / needed.x, room.y / needed.y)
  middle = top_left + room / 2
  Stage { camera: Camera2d { top_left: middle / -scale, size: window / scale }, scale, is_turned }
}

// The room that style.css takes at the top left and at the bottom: in a tall window, a low one, and
// any other. On a phone, the account has a row of its own.
fn margins(window: Vec2) -> (Vec2, F32) {
  if window.y >= window.x {
    return (vec2(0, 116), if window.x <= 480 { 228 } else { 189 })
  }

  if window.y < 520 { (vec2(230, 8), 120) } else { (vec2(0, 80), 150) }
}

// Where a point of the chart is on the stage.
pub fn Stage.place(self, on_chart: Vec2) -> Vec2 {
  centered = on_chart - chart.size / 2
  if @is_turned { centered.perpendicular() } else { centered }
}

pub fn Stage.unplace(self, at: Vec2) -> Vec2 {
  (if @is_turned { at.perpendicular() * -1 } else { at }) + chart.size / 2
}

pub fn Stage.place_arc(self, arc: Arc) -> Arc {
  Arc { from: @place(arc.from), to: @place(arc.to), bow: arc.bow }
}

pub fn Stage.spot(self, id: JunctionId) -> Vec2 { @place(chart.place_of(id).at()) }

// A junction is drawn larger in a small window, so that its number can still be read.
pub fn Stage.junction_radius(self) -> F32 { clamp(8 / @scale, 1.95, 3.2) }

// What goes round a junction, from the inside out, and how far beyond its disc each is. A
// neighbor's name and a card keep outside `clearance`.
pub table Ring | gap: F32 {
  remedies     | 0.55
  clearance    | 1
  hold_down    | 1.5
  gate         | 1.9
  open_card    | 2
  stop         | 2.8
}

pub fn Stage.ring_radius(self, ring: Ring) -> F32 { @junction_radius() + ring.gap }
pub fn Stage.ring_radius_in_pixels(self, ring: Ring) -> F32 { @ring_radius(ring) * @scale }

// Where a point of the stage is in the window, from (0, 0) to (1, 1).
pub fn Stage.uv(self, at: Vec2) -> Vec2 { (at - @camera.top_left) / @camera.size }

// Where a point of the chart is in the window, in CSS pixels.
pub fn Stage.to_window(self, on_chart: Vec2) -> Vec2 {
  (@place(on_chart) - @camera.top_left) * @scale
}

pub fn Stage.to_chart(self, in_window: Vec2) -> Vec2 {
  @unplace(@camera.top_left + in_window / @scale)
}
