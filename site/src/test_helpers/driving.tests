// Opens the page, and works it by the mouse, a finger or the keys.
import shading { Vec2, vec2 }
import test_tabs { BoundingBox, BrowserTab, css, open_blank_tab, role, wait }
import ../chart { Place }
import ../stage { Stage }

pub const window = vec2(1100, 700)

// The pointer rests here, where it covers nothing.
const open_sea = vec2(100, 8)

// A frame lasts a tenth of a second, and the test's GPU only draws when `look` asks it to.
pub fn open_world(size: Vec2 = window) -> BrowserTab {
  tab = open_blank_tab()
  tab.add_gpu()
  tab.resize(size.x.to_int_clamped(), size.y.to_int_clamped())
  tab.set_frame_rate(10)
  tab.visit("/")
  wait(100ms)
  look(tab)
  tab
}

// The page is paused on a new chart, before the tour has cut anything.
pub fn open_fresh_chart(size: Vec2 = window) -> BrowserTab {
  tab = open_world(size)
  begin_fresh_chart(tab)
  tab
}

pub fn begin_fresh_chart(tab: BrowserTab) { click_all(tab, ["Pause", "Start over"]) }

// The page is given two frames to fit itself to the window.
pub fn resize(tab: BrowserTab, size: Vec2) {
  tab.resize(size.x.to_int_clamped(), size.y.to_int_clamped())
  wait(200ms)
}

pub fn look(tab: BrowserTab) {
  tab.set_gpu_drawing(true)
  wait(100ms)
  tab.set_gpu_drawing(false)
}

// ## The buttons

pub fn click_all(tab: BrowserTab, buttons: [Str]) {
  for button in buttons { tab.click(button) }
}

pub fn click_middle_of(tab: BrowserTab, box: BoundingBox) {
  tab.point_at(css("html"), box.x + box.width / 2.0, box.y + box.height / 2.0)
  tab.pointer_down()
  tab.pointer_up()
}

// `time` is the world's own, in tenths of a second. A frame at 3× plays three of those.
pub fn play_for(tab: BrowserTab, time: Duration) {
  tenths = time.ms() / 100
  for (speed, frames) in [("3×", tenths / 3), ("1×", tenths % 3)] {
    tab.click(speed)
    wait(100ms * frames)
  }

  tab.click("Pause")
}

pub fn try_again(tab: BrowserTab) { click_all(tab, ["Logbook", "Try again"]) }

// ## The mouse

pub fn point_to(tab: BrowserTab, on_chart: Vec2, size: Vec2 = window) {
  at = Stage(size).to_window(on_chart)
  tab.point_at(css("canvas"), F64(at.x), F64(at.y))
}

// Presses at the first of these points on the chart, and lets go at the last.
pub fn drag(tab: BrowserTab, path: [Vec2]) {
  point_to(tab, path[0])
  tab.pointer_down()
  for at in path[1..] { point_to(tab, at) }
  tab.pointer_up()
}

pub fn tap(tab: BrowserTab, on_chart: Vec2) {
  drag(tab, [on_chart])
  point_to(tab, open_sea)
}

pub fn paint(tab: BrowserTab, brush: Str, places: [Place]) {
  tab.click(brush)
  for place in places { tap(tab, place.at()) }
}

// How far across the slider its thumb is, at a share of the timeline.
pub fn thumb_x(tab: BrowserTab, share: F64) -> F64 {
  7.0 + (tab.bounding_box("Timeline").width - 14.0) * share
}

pub fn drag_timeline_to(tab: BrowserTab, share: F64) {
  tab.point_at("Timeline", thumb_x(tab, 1.0), 28.0)
  tab.pointer_down()
  tab.point_at("Timeline", thumb_x(tab, share), 28.0)
  tab.pointer_up()
}

// ## A finger, whose places are in the window's pixels

pub fn put_finger(tab: BrowserTab, at: Vec2, finger: Int = 1) {
  tab.finger_down(css("canvas"), F64(at.x), F64(at.y), finger: finger)
}

pub fn slide_finger(tab: BrowserTab, to: Vec2, finger: Int = 1) {
  tab.finger_move(css("canvas"), F64(to.x), F64(to.y), finger: finger)
}

pub fn swipe(tab: BrowserTab, from: Vec2, to: Vec2) {
  put_finger(tab, from)
  slide_finger(tab, to)
  tab.finger_up()
}

// ## The keys alone

pub fn press_all(tab: BrowserTab, keys: Str) {
  for key in keys.words() { tab.press(key) }
}

pub fn tab_to(tab: BrowserTab, target: Str, key: Str = "tab") {
  for _ in 0..30 {
    if tab.is_focused(target) { return }
    tab.press(key)
  }

  expect tab.is_focused(target)
}

pub fn press_button(tab: BrowserTab, button: Str) {
  tab_to(tab, role(:button, button))
  tab.press("enter")
}

// Holds Space down while those keys are pressed.
pub fn drag_by_keys(tab: BrowserTab, keys: Str) {
  tab.key_down("space")
  press_all(tab, keys)
  tab.key_up("space")
}

pub fn open_fresh_chart_by_keys() -> BrowserTab {
  tab = open_world()
  tab.press("p")
  press_button(tab, "Start over")
  tab
}

pub fn play_by_keys(tab: BrowserTab, time: Duration) {
  tab.press("p")
  wait(time)
  tab.press("p")
}

pub fn try_again_by_keys(tab: BrowserTab) {
  for button in ["Logbook", "Try again"] { press_button(tab, button) }
}
