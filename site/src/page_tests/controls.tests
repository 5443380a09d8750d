// The clock's buttons, the shortcuts, Help and the line above the chart.
import test_tabs { BrowserTab, css, wait }
import ../chart { Link }
import ../test_helpers/driving { open_world, tap }
import ../test_helpers/samples { spit_bridge }
import ../test_helpers/viewing { run_frames, twin_world }
import ../world { World }

with test_tabs

fn sent_shown(tab: BrowserTab) -> Int? { tab.texts(css(".sent dd"))[0].to_int() }

test "the clock can be paused, sped up, slowed down and started over" {
  set_time_limit(12m)
  tab = open_world()
  var twin = twin_world()
  tab.click("Explore")
  tab.click("Pause")
  wait(2s)
  expect sent_shown(tab) == twin.traffic.post.sent

  for (button, frames) in [("3×", 60), ("½×", 10)] {
    tab.click(button)
    wait(2s)
    run_frames(edit twin, frames)
    expect sent_shown(tab) == twin.traffic.post.sent
  }

  tab.click("Start over")
  expect sent_shown(tab) == World().traffic.post.sent
}

test "the summary tells of a loop as soon as it's made or broken, though no tick has passed" {
  set_time_limit(12m)
  tab = open_world()
  tap(tab, spit_bridge.middle())
  expect tab.has_text(css(".summary"), "1 loop.")
  tap(tab, Link { a: :dune, b: :marram }.middle())
  tap(tab, Link { a: :marram, b: :shingle }.middle())
  tap(tab, Link { a: :shingle, b: :point }.middle())
  expect tab.is_visible("Every junction believes the truth.")
}

test "the keys choose a tool and pause, and the help explains the picture" {
  set_time_limit(12m)
  tab = open_world()
  tab.press("8")
  expect tab.has_text(css(".hint"), "Hold-down.")
    and tab.attribute("Hold-down", "aria-pressed") == "true"
  tab.press("p")
  expect tab.is_visible("Play")
  tab.press("n")
  expect tab.is_visible("Tour, 2 of 8")
  tab.click("Help")
  expect tab.has_text(css("dialog"), "are loops in those arrows")
  for words in ["The timeline has", "Changing the past makes", "Try again in", "Step forward"] {
    expect tab.has_text(css("dialog"), words)
  }
}
