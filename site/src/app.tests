import shading { Vec2 }
import test_tabs { BrowserTab, css, wait }
import ./chart { Link }
import ./stage { Stage }
import ./test_helpers/driving { open_world, put_finger, resize, slide_finger, swipe, tap, window }
import ./test_helpers/reading_back { card_of }
import ./test_helpers/samples { spit_bridge }
import ./test_helpers/viewing { run_frames, twin_world }
import ./world { World }

with test_tabs

fn sent_shown(tab: BrowserTab) -> Int? { tab.texts(css(".sent dd"))[0].to_int() }

test "the clock can be paused, sped up, slowed down and started over" {
  set_time_limit(12m)
  tab = open_world()
  var twin = twin_world()
  tab.click("Explore")
  tab.click("Pause")
  wait(2s)
  expect sent_shown(tab) == twin.traffic.post.sent

  for (button, frames) in [("3×", 60), ("½×", 10)] {
    tab.click(button)
    wait(2s)
    run_frames(edit twin, frames)
    expect sent_shown(tab) == twin.traffic.post.sent
  }

  tab.click("Start over")
  expect sent_shown(tab) == World().traffic.post.sent
}

test "the summary tells of a loop as soon as it's made or broken, though no tick has passed" {
  set_time_limit(12m)
  tab = open_world()
  tap(tab, spit_bridge.middle())
  expect tab.has_text(css(".summary"), "1 loop.")
  tap(tab, Link { a: :dune, b: :marram }.middle())
  tap(tab, Link { a: :marram, b: :shingle }.middle())
  tap(tab, Link { a: :shingle, b: :point }.middle())
  expect tab.is_visible("Every junction believes the truth.")
}

test "the keys choose a tool and pause, and the help explains the picture" {
  set_time_limit(12m)
  tab = open_world()
  tab.press("8")
  expect tab.has_text(css(".hint"), "Hold-down.")
    and tab.attribute("Hold-down", "aria-pressed") == "true"
  tab.press("p")
  expect tab.is_visible("Play")
  tab.press("n")
  expect tab.is_visible("Tour, 2 of 8")
  tab.click("Help")
  expect tab.has_text(css("dialog"), "are loops in those arrows")
  for words in ["The timeline has", "Changing the past makes", "Try again in", "Step forward"] {
    expect tab.has_text(css("dialog"), words)
  }
}

test "a second finger cuts nothing, though the first can" {
  set_time_limit(12m)
  tab = open_world()
  (above, below) = (spit_bridge.middle() - vec2(0, 6), spit_bridge.middle() + vec2(0, 6))
  (first, second) = (Stage(window).to_window(above), Stage(window).to_window(below))
  put_finger(tab, first)
  put_finger(tab, second, finger: 2)
  slide_finger(tab, second + vec2(20, 0), finger: 2)
  slide_finger(tab, first + vec2(20, 0))
  tab.finger_up(finger: 2)
  wait(100ms)
  expect tab.is_visible("Every junction believes the truth.")

  slide_finger(tab, second)
  wait(100ms)
  expect tab.has_text(css(".summary"), "1 loop.")
}

// Puts a finger on a link, and lifts it a few pixels from there.
fn shaky_tap(tab: BrowserTab, link: Link, slip: Vec2, size: Vec2) {
  down = Stage(size).to_window(link.middle())
  swipe(tab, down, down + slip)
}

fn is_spit_cut_off(tab: BrowserTab, size: Vec2) -> Bool {
  card_of(tab, :dune, size).claims[0] == "Mill is cut off"
}

test "in any window, a finger that slips by a few pixels taps, and one that goes farther slashes" {
  set_time_limit(12m)
  tab = open_world()
  tab.click("Pause")
  for size in [vec2(390, 800), vec2(320, 570), vec2(667, 330), window, vec2(1920, 1080)] {
    resize(tab, size)
    for slip in [vec2(0, 4), vec2(-7, 0), vec2(5, -5)] {
      shaky_tap(tab, spit_bridge, slip, size)
      expect is_spit_cut_off(tab, size)

      // A slash never mends.
      shaky_tap(tab, spit_bridge, slip.normalize_or_zero() * 12, size)
      expect is_spit_cut_off(tab, size)
      shaky_tap(tab, spit_bridge, slip, size)
      expect not is_spit_cut_off(tab, size)
    }
  }
}
