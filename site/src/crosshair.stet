// The crosshair is the keyboard's pointer. The arrow keys move it, and Space or Enter is its
// button.
import shading { Vec2, vec2 }
import ./chart { Place }
import ./stage { Stage }

pub const start = Place.harbor.at()

pub const hint =
  "The arrow keys move the crosshair, farther with Shift. Press Space to tap, or hold it to drag."

// In the chart's units. A short step is small enough to land on any junction or link.
const short_step: F32 = 2
const long_step: F32 = 10

pub fn is_button(key: Str) -> Bool { key is " " | "Enter" }

// The arrows go by the window, even when the chart is turned.
table heading_of(key: Str) -> Vec2? {
  "ArrowLeft"  => vec2(-1, 0)
  "ArrowRight" => vec2(1, 0)
  "ArrowUp"    => vec2(0, -1)
  "ArrowDown"  => vec2(0, 1)
  else         => none
}

// Where a key takes it on the chart, if that key is an arrow.
pub fn moved(at: Vec2, key: Str, is_long: Bool, stage: Stage) -> Vec2? {
  step = (try heading_of(key)) * (if is_long { long_step } else { short_step })
  stage.unplace(stage.place(at) + step).max(vec2(0, 0)).min(chart.size)
}
