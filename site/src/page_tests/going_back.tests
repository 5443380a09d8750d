// Looking back, stepping and changing the past, as they're done on the page.
import shading { vec2 }
import test_tabs { BrowserTab, css, wait }
import ../chart { Place }
import ../stage { Stage }
import ../test_helpers/driving {
  click_all, drag_timeline_to, look, open_fresh_chart, paint, play_for, point_to, tap, thumb_x,
  window,
}
import ../test_helpers/reading_back { account, buttons, card_of, marks, rows, stop_shown }
import ../test_helpers/samples { spit_bridge, tripod, tripod_bridge }
import ../test_helpers/viewing { color_on, disc_of }

with test_tabs

// ## Looking back

test "a drag shows the middle of a count again, and watching it changes nothing" {
  set_time_limit(48m)
  tab = open_fresh_chart()
  play_for(tab, 15s)
  tap(tab, spit_bridge.middle())
  play_for(tab, 45s)
  entry = "Cut Mill–Dune | None | 27 | 2 | 23"
  expect account(tab) == "595 = 556 + 16 + 23" and rows(tab) == [entry]
  mark = tab.bounding_box(css(".mark"))
  expect (mark.x + mark.width / 2.0 - tab.bounding_box("Timeline").x - thumb_x(tab, 0.25)).abs()
    < 2.0
  graph = tab.attribute(css(".loop-times"), "d")

  tab.click("Play")
  drag_timeline_to(tab, 0.5)
  wait(1s)
  expect tab.is_visible("30 seconds ago") and tab.is_visible("Play")
  expect account(tab) == "305 = 278 + 23 + 4" and rows(tab) == [entry]
  expect tab.has_text(css(".summary"), "1 loop.")
    and tab.attribute(css(".loop-times"), "d") != graph
  expect card_of(tab, :dune).belief() == "It believes it's 10 hops away, by Marram."
  expect card_of(tab, :marram).belief() == "It believes it's 11 hops away, by Shingle."
  look(tab)
  ground = color_on(tab, Place.dune.at() + vec2(0, -3.4))
  expect ground.r > ground.g + 30

  tap(tab, Place.marram.at())
  expect tab.is_visible("30 seconds ago")
  play_for(tab, 30s)
  expect account(tab) == "595 = 556 + 16 + 23" and tab.attribute(css(".loop-times"), "d") == graph
  play_for(tab, 15s)
  expect account(tab) == "726 = 687 + 16 + 23" and rows(tab) == [entry]
  expect tab.count(css(".timeline.past")) == 0
}

test "a finger and the keys move along the timeline, and a new chart has an empty one" {
  set_time_limit(12m)
  tab = open_fresh_chart(vec2(390, 800))
  play_for(tab, 30s)
  tab.finger_down("Timeline", thumb_x(tab, 1.0), 28.0)
  for (share, ago) in [(0.8, "6 seconds ago"), (0.5, "15 seconds ago")] {
    tab.finger_move("Timeline", thumb_x(tab, share), 28.0)
    expect tab.is_visible(ago)
  }

  tab.finger_up()
  for (key, ago) in [("left", 16), ("pageup", 6), ("right", 5), ("home", 30), ("pagedown", 30)] {
    tab.press_in("Timeline", key)
    expect tab.is_visible("{ago} seconds ago")
  }

  tab.press("end")
  expect tab.attribute("Timeline", "aria-valuetext") == "Now"
  for button in ["Now", "Start over", "Take the tour"] {
    play_for(tab, 2s)
    tab.press_in("Timeline", "left")
    expect tab.is_visible("1 second ago")
    tab.click(button)
    expect tab.count(css(".timeline.past")) == 0
    expect tab.texts(css(".times time")) == ["0:00", if button == "Now" { "0:32" } else { "0:00" }]
  }
}

// ## Stepping

fn ringed(tab: BrowserTab) -> List<Place> {
  rings = tab.bounding_boxes(css(".ring"))
  Place.all.filter(place => rings.any(ring => ring.overlaps(disc_of(place, Stage(window)))))
}

test "steps go to each side of a cut and through its count, and ring and list what changed" {
  set_time_limit(12m)
  tab = open_fresh_chart()
  play_for(tab, 15s)
  tap(tab, spit_bridge.middle())
  tab.click("Step back")
  expect account(tab) == "165 = 146 + 19 + 0" and stop_shown(tab) == ["0:15"]
  expect card_of(tab, :dune).belief() == "It believes it's 2 hops away, by Mill."
  for (time, is_start) in [("0:05", "false"), ("0:00", "true"), ("0:00", "true")] {
    tab.press(",")
    expect stop_shown(tab) == [time] and tab.attribute("Step back", "aria-disabled") == is_start
  }

  click_all(tab, ["Now", "Play"])
  for (time, place, change) in [
    ("0:16.82", Place.marram, "Marram: was 3 by Dune, now 5 by Dune"),
    ("0:18.63", :shingle, "Shingle: was 4 by Marram, now 6 by Marram"),
    ("0:18.67", :dune, "Dune: was 4 by Marram, now 6 by Marram"),
  ] {
    tab.click("Step forward")
    wait(200ms)
    expect stop_shown(tab) == [time, change] and ringed(tab) == [place]
  }

  for _ in 3..29 { tab.press(".") }
  expect stop_shown(tab) == ["0:41.62", "Marram: was 15 by Dune, now no way"]
  tab.press(".")
  expect stop_shown(tab) == ["0:51.62"] and tab.count(css(".ring")) == 0

  entries = rows(tab)
  for _ in 0..30 { tab.press(",") }
  expect stop_shown(tab) == ["0:15", "Dune: was 2 by Mill, now 4 by Marram"]
  expect ringed(tab) == [:dune] and rows(tab) == entries
  play_for(tab, 100ms)
  expect tab.count(css(".ring")) == 0
}

// ## Changing the past

test "a cut in the past takes the place of a later one, and a painting announces it" {
  set_time_limit(48m)
  tab = open_fresh_chart()
  play_for(tab, 15s)
  tap(tab, spit_bridge.middle())
  play_for(tab, 15s)
  drag_timeline_to(tab, 1.0 / 3.0)
  tap(tab, tripod_bridge.middle())
  play_for(tab, 1m)
  expect marks(tab) == 1 and account(tab) == "681 = 629 + 19 + 33"
  expect card_of(tab, :dune).belief() == "It believes it's 2 hops away, by Mill."
  expect rows(tab)
    == ["Cut Well–Anvil | None | 27 | 3 | 33", "Cut Mill–Dune (interrupted) | None | 15 | 2 | 4"]
  expect buttons(tab) == ["Try again", ""]

  drag_timeline_to(tab, 0.1)
  paint(tab, "Hold-down", tripod)
  expect tab.texts(css(".announcement")) == ["Cut Well–Anvil comes in 3 seconds"]
  tab.click("Cut")
  tap(tab, spit_bridge.middle())
  expect tab.count(css(".announcement")) == 0
}

test "a stroke that's under way doesn't follow a step into the past" {
  set_time_limit(12m)
  tab = open_fresh_chart()
  play_for(tab, 3s)
  tab.click("Split horizon")
  point_to(tab, Place.point.at())
  tab.pointer_down()
  tab.press(",")
  point_to(tab, Place.dune.at())
  tab.pointer_up()
  expect tab.is_visible("3 seconds ago")
}
