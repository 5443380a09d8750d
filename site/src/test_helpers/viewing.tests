// Looks at the page's picture, and at where its parts are.
import shading { Vec2, vec2 }
import test_tabs { BoundingBox, BrowserTab, css }
import ../chart { Place }
import ../stage { Stage }
import ../world { World }
import ./driving { window }

// A copy of the world as `open_world` leaves it, which says where moving things ought to be drawn.
pub fn twin_world() -> World {
  var twin = World()
  run_frames(edit twin, 2)
  twin
}

pub fn run_frames(edit twin: World, frames: Int) {
  for _ in 0..frames * 6 { twin.step() }
}

// Each channel runs from 0 to 255.
pub data Color { r: Int, g: Int, b: Int }

pub fn Color.brightness(self) -> Int { (@r + @g + @b) / 3 }

pub fn color_on(tab: BrowserTab, on_chart: Vec2, size: Vec2 = window) -> Color {
  at = Stage(size).to_window(on_chart)
  pixel = tab.color_at(css("canvas"), F64(at.x), F64(at.y))
  Color { r: pixel.r, g: pixel.g, b: pixel.b }
}

// How many of the points on a short, level line pass a test.
pub fn count_across(
  tab: BrowserTab,
  middle: Vec2,
  reach: F32,
  passes: fn(Color) -> Bool,
  size: Vec2 = window,
) -> Int {
  var count = 0
  for step in -8..=8 {
    if passes(color_on(tab, middle + vec2(F32(step) / 8 * reach, 0), size)) { count += 1 }
  }

  count
}

// The square that a junction's disc fills.
pub fn disc_of(place: Place, stage: Stage) -> BoundingBox {
  (at, radius) = (stage.to_window(place.at()).to_f64(), F64(stage.junction_radius() * stage.scale))
  BoundingBox { x: at.x - radius, y: at.y - radius, width: radius * 2.0, height: radius * 2.0 }
}

// The junctions that have the mark of an open card all round them.
pub fn marked_places(tab: BrowserTab, size: Vec2 = window) -> List<Place> {
  if tab.count(css(".inspected")) == 0 { return [] }
  marks = tab.bounding_boxes(css(".inspected"))
  Place.all.filter(place => {
    disc = disc_of(place, Stage(size))
    marks.any(mark => {
      mark.x < disc.x < mark.x + mark.width - disc.width
        and mark.y < disc.y < mark.y + mark.height - disc.height
    })
  })
}

pub fn is_inside(box: BoundingBox, size: Vec2) -> Bool {
  0.0 <= box.x <= F64(size.x) - box.width and 0.0 <= box.y <= F64(size.y) - box.height
}
