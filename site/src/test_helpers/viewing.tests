// What the page's tests share: a tab with a GPU, and ways to look at places on the chart.
import shading { Vec2, vec2 }
import test_tabs { BoundingBox, BrowserTab, css, open_blank_tab, role, wait }
import ../chart { Place }
import ../stage { Stage }
import ../world { World }

pub const window = vec2(1100, 700)

// The pointer rests here, where it covers nothing.
const open_sea = vec2(100, 8)

// A frame lasts a tenth of a second, and the test's GPU only draws when `look` asks it to.
pub fn open_world(size: Vec2 = window) -> BrowserTab {
  tab = open_blank_tab()
  tab.add_gpu()
  tab.resize(size.x.to_int_clamped(), size.y.to_int_clamped())
  tab.set_frame_rate(10)
  tab.visit("/")
  wait(100ms)
  look(tab)
  tab
}

pub fn open_paused(size: Vec2 = window) -> BrowserTab {
  tab = open_world(size)
  tab.click("Pause")
  tab.click("Start over")
  tab
}

// `time` is the world's own, in tenths of a second. A frame at 3× plays three of those.
pub fn play_for(tab: BrowserTab, time: Duration) {
  tenths = time.ms() / 100
  for (speed, frames) in [("3×", tenths / 3), ("1×", tenths % 3)] {
    tab.click(speed)
    wait(100ms * frames)
  }

  tab.click("Pause")
}

// The logbook's rows, newest first, without their buttons.
pub fn rows(tab: BrowserTab) -> List<Text> {
  tab.click("Logbook")
  cells = tab.texts(css("td:nth-child(-n + 5)"))
  tab.click("Close")
  List.filled_by(cells.size / 5, row => cells[row * 5..row * 5 + 5].join(" | "))
}

pub fn look(tab: BrowserTab) {
  tab.set_gpu_drawing(true)
  wait(100ms)
  tab.set_gpu_drawing(false)
}

// A copy of the world as `open_world` leaves it, which says where moving things ought to be drawn.
pub fn twin_world() -> World {
  var twin = World()
  run_frames(edit twin, 2)
  twin
}

pub fn run_frames(edit twin: World, frames: Int) {
  for _ in 0..frames * 6 { twin.step() }
}

// Each channel runs from 0 to 255.
pub data Color { r: Int, g: Int, b: Int }

pub fn Color.brightness(self) -> Int { (@r + @g + @b) / 3 }

pub fn color_on(tab: BrowserTab, on_chart: Vec2, size: Vec2 = window) -> Color {
  at = Stage(size).to_window(on_chart)
  pixel = tab.color_at(css("canvas"), F64(at.x), F64(at.y))
  Color { r: pixel.r, g: pixel.g, b: pixel.b }
}

// How many of the points on a short, level line pass a test.
pub fn count_across(
  tab: BrowserTab,
  middle: Vec2,
  reach: F32,
  passes: fn(Color) -> Bool,
  size: Vec2 = window,
) -> Int {
  var count = 0
  for step in -8..=8 {
    if passes(color_on(tab, middle + vec2(F32(step) / 8 * reach, 0), size)) { count += 1 }
  }

  count
}

pub fn point_to(tab: BrowserTab, on_chart: Vec2, size: Vec2 = window) {
  at = Stage(size).to_window(on_chart)
  tab.point_at(css("canvas"), F64(at.x), F64(at.y))
}

pub fn tap(tab: BrowserTab, on_chart: Vec2) {
  point_to(tab, on_chart)
  tab.pointer_down()
  tab.pointer_up()
  point_to(tab, open_sea)
}

// The square that a junction's disc fills.
pub fn disc_of(place: Place, stage: Stage) -> BoundingBox {
  (at, radius) = (stage.to_window(place.at()).to_f64(), F64(stage.junction_radius() * stage.scale))
  BoundingBox { x: at.x - radius, y: at.y - radius, width: radius * 2.0, height: radius * 2.0 }
}

// The junctions that have the mark of an open card all round them.
pub fn marked_places(tab: BrowserTab, size: Vec2 = window) -> List<Place> {
  if tab.count(css(".inspected")) == 0 { return [] }
  marks = tab.bounding_boxes(css(".inspected"))
  Place.all.filter(place => {
    disc = disc_of(place, Stage(size))
    marks.any(mark => {
      mark.x < disc.x < mark.x + mark.width - disc.width
        and mark.y < disc.y < mark.y + mark.height - disc.height
    })
  })
}

pub fn is_inside(box: BoundingBox, size: Vec2) -> Bool {
  0.0 <= box.x <= F64(size.x) - box.width and 0.0 <= box.y <= F64(size.y) - box.height
}

pub fn account(tab: BrowserTab) -> Text {
  figures = tab.texts(css(".account dd"))
  "{figures[0]} = {figures[1..].join(" + ")}"
}

// The time of the moment that's shown, and what's listed there.
pub fn stop_shown(tab: BrowserTab) -> List<Text> {
  [tab.texts(css(".times time"))[1]] + tab.texts(css(".change"))
}

// ## By the keys alone

pub fn press_all(tab: BrowserTab, keys: Str) {
  for key in keys.words() { tab.press(key) }
}

pub fn tab_to(tab: BrowserTab, target: Str, key: Str = "tab") {
  for _ in 0..30 {
    if tab.is_focused(target) { return }
    tab.press(key)
  }

  expect tab.is_focused(target)
}

pub fn play_by_keys(tab: BrowserTab, time: Duration) {
  tab.press("p")
  wait(time)
  tab.press("p")
}

pub fn try_again_by_keys(tab: BrowserTab) {
  for button in ["Logbook", "Try again"] {
    tab_to(tab, role(:button, button))
    tab.press("enter")
  }
}
