// Going back, as it's done on the page.
import shading { vec2 }
import test_tabs { BrowserTab, css, in_row, wait }
import ../chart { Place }
import ../stage { Stage }
import ../test_helpers/driving {
  click_all, drag_by_keys, drag_timeline_to, look, open_fresh_chart, open_fresh_chart_by_keys,
  paint, play_by_keys, play_for, point_to, press_all, resize, tab_to, tap, thumb_x, try_again,
  try_again_by_keys, window,
}
import ../test_helpers/reading_back { account, card_of, marks, rows, stop_shown }
import ../test_helpers/samples { spit, spit_bridge, tripod, tripod_bridge }
import ../test_helpers/viewing { color_on, disc_of, is_inside }

with test_tabs

// ## Looking back

test "a drag shows the middle of a count again, and watching it changes nothing" {
  set_time_limit(12m)
  tab = open_fresh_chart()
  play_for(tab, 15s)
  tap(tab, spit_bridge.middle())
  play_for(tab, 45s)
  entry = "Cut Mill–Dune | None | 27 | 2 | 23"
  expect account(tab) == "595 = 556 + 16 + 23" and rows(tab) == [entry]
  mark = tab.bounding_box(css(".mark"))
  expect (mark.x + mark.width / 2.0 - tab.bounding_box("Timeline").x - thumb_x(tab, 0.25)).abs()
    < 2.0
  graph = tab.attribute(css(".loop-times"), "d")

  tab.click("Play")
  drag_timeline_to(tab, 0.5)
  wait(1s)
  expect tab.is_visible("30 seconds ago") and tab.is_visible("Play")
  expect account(tab) == "305 = 278 + 23 + 4" and rows(tab) == [entry]
  expect tab.has_text(css(".summary"), "1 loop.")
    and tab.attribute(css(".loop-times"), "d") != graph
  expect card_of(tab, :dune).belief() == "It believes it's 10 hops away, by Marram."
  expect card_of(tab, :marram).belief() == "It believes it's 11 hops away, by Shingle."
  look(tab)
  ground = color_on(tab, Place.dune.at() + vec2(0, -3.4))
  expect ground.r > ground.g + 30

  tap(tab, Place.marram.at())
  expect tab.is_visible("30 seconds ago")
  play_for(tab, 30s)
  expect account(tab) == "595 = 556 + 16 + 23" and tab.attribute(css(".loop-times"), "d") == graph
  play_for(tab, 15s)
  expect account(tab) == "726 = 687 + 16 + 23" and rows(tab) == [entry]
  expect tab.count(css(".timeline.past")) == 0
}

test "a finger and the keys move along the timeline, and a new chart has an empty one" {
  set_time_limit(12m)
  tab = open_fresh_chart(vec2(390, 800))
  play_for(tab, 30s)
  tab.finger_down("Timeline", thumb_x(tab, 1.0), 28.0)
  for (share, ago) in [(0.8, "6 seconds ago"), (0.5, "15 seconds ago")] {
    tab.finger_move("Timeline", thumb_x(tab, share), 28.0)
    expect tab.is_visible(ago)
  }

  tab.finger_up()
  for (key, ago) in [("left", 16), ("pageup", 6), ("right", 5), ("home", 30), ("pagedown", 30)] {
    tab.press_in("Timeline", key)
    expect tab.is_visible("{ago} seconds ago")
  }

  tab.press("end")
  expect tab.attribute("Timeline", "aria-valuetext") == "Now"
  for button in ["Now", "Start over", "Take the tour"] {
    play_for(tab, 2s)
    tab.press_in("Timeline", "left")
    expect tab.is_visible("1 second ago")
    tab.click(button)
    expect tab.count(css(".timeline.past")) == 0
    expect tab.texts(css(".times time")) == ["0:00", if button == "Now" { "0:32" } else { "0:00" }]
  }
}

// ## Stepping

fn ringed(tab: BrowserTab) -> List<Place> {
  rings = tab.bounding_boxes(css(".ring"))
  Place.all.filter(place => rings.any(ring => ring.overlaps(disc_of(place, Stage(window)))))
}

test "steps go to each side of a cut and through its count, and ring and list what changed" {
  set_time_limit(12m)
  tab = open_fresh_chart()
  play_for(tab, 15s)
  tap(tab, spit_bridge.middle())
  tab.click("Step back")
  expect account(tab) == "165 = 146 + 19 + 0" and stop_shown(tab) == ["0:15"]
  expect card_of(tab, :dune).belief() == "It believes it's 2 hops away, by Mill."
  for (time, is_start) in [("0:05", "false"), ("0:00", "true"), ("0:00", "true")] {
    tab.press(",")
    expect stop_shown(tab) == [time] and tab.attribute("Step back", "aria-disabled") == is_start
  }

  click_all(tab, ["Now", "Play"])
  for (time, place, change) in [
    ("0:16.82", Place.marram, "Marram: was 3 by Dune, now 5 by Dune"),
    ("0:18.63", :shingle, "Shingle: was 4 by Marram, now 6 by Marram"),
    ("0:18.67", :dune, "Dune: was 4 by Marram, now 6 by Marram"),
  ] {
    tab.click("Step forward")
    wait(200ms)
    expect stop_shown(tab) == [time, change] and ringed(tab) == [place]
  }

  for _ in 3..29 { tab.press(".") }
  expect stop_shown(tab) == ["0:41.62", "Marram: was 15 by Dune, now no way"]
  tab.press(".")
  expect stop_shown(tab) == ["0:51.62"] and tab.count(css(".ring")) == 0

  entries = rows(tab)
  for _ in 0..30 { tab.press(",") }
  expect stop_shown(tab) == ["0:15", "Dune: was 2 by Mill, now 4 by Marram"]
  expect ringed(tab) == [:dune] and rows(tab) == entries
  play_for(tab, 100ms)
  expect tab.count(css(".ring")) == 0
}

// ## Changing the past

// What each of the logbook's rows has in its last column, newest first.
fn buttons(tab: BrowserTab) -> List<Text> {
  tab.click("Logbook")
  found = tab.texts(css("td:nth-child(6)"))
  tab.click("Close")
  found
}

test "a cut in the past takes the place of a later one, and a painting announces it" {
  set_time_limit(12m)
  tab = open_fresh_chart()
  play_for(tab, 15s)
  tap(tab, spit_bridge.middle())
  play_for(tab, 15s)
  drag_timeline_to(tab, 1.0 / 3.0)
  tap(tab, tripod_bridge.middle())
  play_for(tab, 1m)
  expect marks(tab) == 1 and account(tab) == "681 = 629 + 19 + 33"
  expect card_of(tab, :dune).belief() == "It believes it's 2 hops away, by Mill."
  expect rows(tab)
    == ["Cut Well–Anvil | None | 27 | 3 | 33", "Cut Mill–Dune (interrupted) | None | 15 | 2 | 4"]
  expect buttons(tab) == ["Try again", ""]

  drag_timeline_to(tab, 0.1)
  paint(tab, "Hold-down", tripod)
  expect tab.texts(css(".announcement")) == ["Cut Well–Anvil comes in 3 seconds"]
  tab.click("Cut")
  tap(tab, spit_bridge.middle())
  expect tab.count(css(".announcement")) == 0
}

test "a stroke that's under way doesn't follow a step into the past" {
  set_time_limit(12m)
  tab = open_fresh_chart()
  play_for(tab, 3s)
  tab.click("Split horizon")
  point_to(tab, Place.point.at())
  tab.pointer_down()
  tab.press(",")
  point_to(tab, Place.dune.at())
  tab.pointer_up()
  expect tab.is_visible("3 seconds ago")
}

// ## Trying again

test "Try again repeats a cut, a pouring and a mend under the remedy that's painted" {
  set_time_limit(12m)
  tab = open_fresh_chart()
  play_for(tab, 15s)
  tap(tab, spit_bridge.middle())
  play_for(tab, 2s)
  tab.click("Parcels")
  for _ in 0..10 { tap(tab, Place.point.at()) }
  play_for(tab, 43s)
  tab.click("Cut")
  tap(tab, spit_bridge.middle())
  play_for(tab, 15s)

  tab.click("Play")
  try_again(tab)
  expect tab.count(css("dialog")) == 0 and tab.is_visible("Play") and tab.count(css(".rushed")) == 0
  paint(tab, "Split horizon", spit)
  play_for(tab, 70s)
  expect account(tab) == "732 = 702 + 17 + 13" and marks(tab) == 2
  expect rows(tab)
    == ["Cut Mill–Dune | Split horizon | 6 | 0 | 13", "Cut Mill–Dune | None | 27 | 2 | 33"]
}

test "Try again warns of a timeline that's too short, and goes once the cut is five minutes old" {
  set_time_limit(48m)
  tab = open_fresh_chart()
  tap(tab, spit_bridge.middle())
  play_for(tab, 1m)
  try_again(tab)
  expect tab.is_visible("60 seconds ago")
    and tab.has_text(css(".rushed"), "a remedy may not take hold in time")
  expect card_of(tab, :dune).belief() == "It believes it's 2 hops away, by Mill."
  paint(tab, "Split horizon", spit)
  play_for(tab, 1m)
  expect tab.count(css(".rushed")) == 0 and buttons(tab) == ["Try again", ""]
  expect rows(tab)
    == ["Cut Mill–Dune | Split horizon | 11 | 2 | 13", "Cut Mill–Dune | None | 25 | 2 | 28"]

  play_for(tab, 5m)
  expect tab.texts(css(".times time")) == ["1:00", "6:00"] and buttons(tab) == ["", ""]
}

// The crosshair begins and ends between Well and Anvil, and the stroke reaches the whole Tripod.
fn paint_tripod_by_keys(tab: BrowserTab, brush_key: Str) {
  tab_to(tab, css("canvas"), "shift+tab")
  press_all(tab, "{brush_key} shift+left")
  drag_by_keys(tab, "shift+left shift+left left")
  press_all(tab, "right shift+right shift+right shift+right")
}

test "by the keys alone, one cut is tried under no remedy, split horizon and poison reverse" {
  set_time_limit(48m)
  tab = open_fresh_chart_by_keys()
  play_by_keys(tab, 15s)
  tab_to(tab, css("canvas"), "shift+tab")
  press_all(tab, "shift+left shift+left shift+left right down down down space")
  play_by_keys(tab, 75s)

  try_again_by_keys(tab)
  expect tab.is_visible("85 seconds ago") and account(tab) == "58 = 43 + 15 + 0"
  paint_tripod_by_keys(tab, "5")
  expect tab.is_visible("Cut Well–Anvil comes in 10 seconds")
  play_by_keys(tab, 85s)
  expect account(tab).ends_with(" + 63")

  try_again_by_keys(tab)
  paint_tripod_by_keys(tab, "6")
  play_by_keys(tab, 85s)
  expect buttons(tab) == ["Try again", "", ""]
    and rows(tab) == [
      "Cut Well–Anvil | Poison reverse | 21 | 3 | 12",
      "Cut Well–Anvil | Split horizon | 53 | 3 | 63",
      "Cut Well–Anvil | None | 28 | 3 | 29",
    ]
}

// ## Room

const windows = [
  vec2(390, 800), vec2(820, 700), vec2(820, 1180), vec2(1100, 700), vec2(320, 570), vec2(360, 740),
  vec2(520, 800), vec2(900, 1200), vec2(568, 320), vec2(667, 330), vec2(700, 520), vec2(821, 520),
  vec2(1001, 520), vec2(1920, 1080),
]

fn check_room(tab: BrowserTab) {
  for size in windows {
    resize(tab, size)
    panels = tab.bounding_boxes(css(".timeline, .notices, .tools, .controls, .account"))
    for part in tab.bounding_boxes(css(".timeline, .notices")) {
      expect is_inside(part, size) and panels.count(other => other.overlaps(part)) == 1
      expect not Place.all.any(place => part.overlaps(disc_of(place, Stage(size))))
    }

    expect not tab.overflows_horizontally(css(".timeline, .times, .notices"))
    expect tab.bounding_box("Timeline").width > 150.0
  }

  resize(tab, window)
}

test "the timeline and its longest notices cover no junction and no control, in any window" {
  set_time_limit(12m)
  tab = open_fresh_chart()
  tab.click("Lighthouse")
  for place in [Place.burdock, :bramble] { tap(tab, place.at()) }
  tab.click("Logbook")
  tab.click(in_row("Moved the lighthouse to Burdock (interrupted)", "Try again"))
  paint(tab, "Hold-down", spit)
  expect tab.texts(css(".notices p")) == [
    "This close, a remedy may not take hold in time.",
    "Move the lighthouse to Burdock comes in less than a second",
  ]
  check_room(tab)

  press_all(tab, ". . ,")
  expect tab.is_visible("Less than a second ago") and tab.count(css(".change")) == 2
  check_room(tab)
}
