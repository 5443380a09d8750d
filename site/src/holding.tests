// Holding a finger on the chart to read a card, as it's done on the page.
import shading { Vec2, vec2 }
import test_tabs { BrowserTab, css, wait }
import ./chart { Link, Place }
import ./stage { Stage }
import ./viewing { open_paused, play_for, rows }

with test_tabs

const spit_bridge = Link { a: :mill, b: :dune }
const short_phone = vec2(390, 664)

fn resize(tab: BrowserTab, size: Vec2) {
  tab.resize(size.x.to_int_clamped(), size.y.to_int_clamped())
  wait(200ms)
}

// `at` is in the window's pixels.
fn hold(tab: BrowserTab, at: Vec2, time: Duration) {
  tab.finger_down(css("canvas"), F64(at.x), F64(at.y))
  wait(time)
}

fn open_cards(tab: BrowserTab) -> List<Text> { tab.texts(css(".inspector h2")) }

test "on a short phone, a finger that's held beside Marram shows its card and cuts nothing" {
  set_time_limit(12m)
  tab = open_paused(short_phone)
  play_for(tab, 15s)
  for is_past in [false, true] {
    if is_past { tab.type("Timeline", "-300") }
    for (size, offset) in [
      (vec2(375, 553), vec2(0, 4)),
      (short_phone, vec2(0, 6)),
      (short_phone, vec2(12, 0)),
    ] {
      resize(tab, size)
      hold(tab, Stage(size).to_window(Place.marram.at()) + offset, 1s)
      cards = open_cards(tab)
      tab.finger_up()
      expect rows(tab).is_empty() and cards == ["Marram"]
    }
  }

  expect tab.attribute("Timeline", "aria-valuetext") == "5 seconds ago"
  tab.click("Now")
  expect tab.texts(css(".times time")) == ["0:00", "0:15"]
  hold(tab, Stage(short_phone).to_window(spit_bridge.middle()), 100ms)
  tab.finger_up()
  expect rows(tab) == ["Cut Mill–Dune (not settled yet) | None | 0 | 0 | 0"]
}
