import shading { Vec2 }
import test_tabs { BrowserTab, css, open_tab, wait }
import ./chart { Link, Place }
import ./stage { Stage }
import ./test_helpers/driving {
  look, open_world, put_finger, resize, slide_finger, swipe, tap, window,
}
import ./test_helpers/reading_back { card_of }
import ./test_helpers/samples { spit_bridge }
import ./test_helpers/viewing { color_on, disc_of, is_inside, run_frames, twin_world }
import ./world { World }

with test_tabs

fn sent_shown(tab: BrowserTab) -> Int? { tab.texts(css(".sent dd"))[0].to_int() }

test "the clock can be paused, sped up, slowed down and started over" {
  set_time_limit(12m)
  tab = open_world()
  var twin = twin_world()
  tab.click("Explore")
  tab.click("Pause")
  wait(2s)
  expect sent_shown(tab) == twin.traffic.post.sent

  for (button, frames) in [("3×", 60), ("½×", 10)] {
    tab.click(button)
    wait(2s)
    run_frames(edit twin, frames)
    expect sent_shown(tab) == twin.traffic.post.sent
  }

  tab.click("Start over")
  expect sent_shown(tab) == World().traffic.post.sent
}

test "the summary tells of a loop as soon as it's made or broken, though no tick has passed" {
  set_time_limit(12m)
  tab = open_world()
  tap(tab, spit_bridge.middle())
  expect tab.has_text(css(".summary"), "1 loop.")
  tap(tab, Link { a: :dune, b: :marram }.middle())
  tap(tab, Link { a: :marram, b: :shingle }.middle())
  tap(tab, Link { a: :shingle, b: :point }.middle())
  expect tab.is_visible("Every junction believes the truth.")
}

test "the keys choose a tool and pause, and the help explains the picture" {
  set_time_limit(12m)
  tab = open_world()
  tab.press("8")
  expect tab.has_text(css(".hint"), "Hold-down.")
    and tab.attribute("Hold-down", "aria-pressed") == "true"
  tab.press("p")
  expect tab.is_visible("Play")
  tab.press("n")
  expect tab.is_visible("Tour, 2 of 8")
  tab.click("Help")
  expect tab.has_text(css("dialog"), "are loops in those arrows")
  for words in ["The timeline has", "Changing the past makes", "Try again in", "Step forward"] {
    expect tab.has_text(css("dialog"), words)
  }
}

test "each dialog opens at its heading, in any window, however long it is" {
  set_time_limit(12m)
  tab = open_world()
  tab.click("Lighthouse")
  for place in Place.all[..20] { tap(tab, place.at()) }
  for size in [window, vec2(1920, 1080), vec2(800, 390), vec2(320, 570)] {
    resize(tab, size)
    for button in ["Help", "Logbook"] {
      tab.click(button)
      wait(200ms)
      (frame, heading) = (tab.bounding_box(css("dialog")), tab.bounding_box(css("dialog h2")))
      expect is_inside(heading, size) and heading.y >= frame.y
      tab.press("escape")
      wait(300ms)
    }
  }
}

test "a second finger cuts nothing, though the first can" {
  set_time_limit(12m)
  tab = open_world()
  (above, below) = (spit_bridge.middle() - vec2(0, 6), spit_bridge.middle() + vec2(0, 6))
  (first, second) = (Stage(window).to_window(above), Stage(window).to_window(below))
  put_finger(tab, first)
  put_finger(tab, second, finger: 2)
  slide_finger(tab, second + vec2(20, 0), finger: 2)
  slide_finger(tab, first + vec2(20, 0))
  tab.finger_up(finger: 2)
  wait(100ms)
  expect tab.is_visible("Every junction believes the truth.")

  slide_finger(tab, second)
  wait(100ms)
  expect tab.has_text(css(".summary"), "1 loop.")
}

// Puts a finger on a link, and lifts it a few pixels from there.
fn shaky_tap(tab: BrowserTab, link: Link, slip: Vec2, size: Vec2) {
  down = Stage(size).to_window(link.middle())
  swipe(tab, down, down + slip)
}

fn is_spit_cut_off(tab: BrowserTab, size: Vec2) -> Bool {
  card_of(tab, :dune, size).claims[0] == "Mill is cut off"
}

test "in any window, a finger that slips by a few pixels taps, and one that goes farther slashes" {
  set_time_limit(12m)
  tab = open_world()
  tab.click("Pause")
  for size in [vec2(390, 800), vec2(320, 570), vec2(667, 330), window, vec2(1920, 1080)] {
    resize(tab, size)
    for slip in [vec2(0, 4), vec2(-7, 0), vec2(5, -5)] {
      shaky_tap(tab, spit_bridge, slip, size)
      expect is_spit_cut_off(tab, size)

      // A slash never mends.
      shaky_tap(tab, spit_bridge, slip.normalize_or_zero() * 12, size)
      expect is_spit_cut_off(tab, size)
      shaky_tap(tab, spit_bridge, slip, size)
      expect not is_spit_cut_off(tab, size)
    }
  }
}

test "a tall window turns the chart, and the picture comes back after the GPU is lost" {
  set_time_limit(12m)
  phone = vec2(390, 846)
  tab = open_world(phone)
  tab.lose_gpu(missing_for: 1s)
  wait(2100ms)
  look(tab)
  far = color_on(tab, Place.point.at() + vec2(-4, -1), phone)
  expect far.b > 80 and far.b > far.g + 20
}

test "a window that's resized is drawn afresh, and its controls stay inside it" {
  set_time_limit(12m)
  tab = open_world()
  for size in [vec2(360, 740), vec2(800, 390), vec2(1024, 1300)] {
    resize(tab, size)
    look(tab)
    expect color_on(tab, vec2(15, 80), size).brightness() < 45
    expect color_on(tab, Place.mill.at(), size).brightness() > 140
    for part in [".tools", ".controls", ".account", ".story", ".timeline"] {
      box = tab.bounding_box(css(part))
      expect box.x >= 0.0 and box.x + box.width <= F64(size.x) and box.y + box.height <= F64(size.y)
    }
  }
}

// Each further digit and its share of a comma widen a figure by no more than this many pixels.
const digit_width = 11.0

test "in any window, the account and the controls stay in sight and off the chart as figures grow" {
  set_time_limit(12m)
  tab = open_world(vec2(360, 740))
  tab.click("3×")
  wait(45s)
  tab.click("Pause")
  expect tab.texts(css(".delivered dd"))[0].starts_with("1,")
  for size in [
    vec2(360, 740), vec2(320, 570), vec2(390, 800), vec2(480, 800), vec2(520, 800), vec2(560, 800),
    vec2(900, 1200), vec2(667, 330), vec2(700, 600), vec2(1001, 520), vec2(1100, 700),
  ] {
    resize(tab, size)
    panels =
      [".account", ".controls", ".tools", ".timeline"].map(part => tab.bounding_box(css(part)))
    for panel in panels {
      expect is_inside(panel, size) and panels.count(other => other.overlaps(panel)) == 1
      expect not panel.overlaps(tab.bounding_box(css(".pile")))
      expect not Place.all.any(place => panel.overlaps(disc_of(place, Stage(size))))
    }

    // After a few hours, three of the figures have two more digits each.
    expect tab.bounding_box(css(".account")).width + 6.0 * digit_width
      <= room_for_account(tab, size)
  }
}

fn room_for_account(tab: BrowserTab, size: Vec2) -> F64 {
  (account, controls) = (tab.bounding_box(css(".account")), tab.bounding_box(css(".controls")))
  is_beside = account.y < controls.y + controls.height and controls.y < account.y + account.height
  F64(size.x) - (if is_beside { controls.width } else { 0.0 })
}

test "a browser with no GPU is told so" {
  set_time_limit(12m)
  tab = open_tab("/")
  expect tab.is_visible("This page needs WebGPU.")
}
