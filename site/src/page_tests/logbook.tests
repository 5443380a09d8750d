// The logbook, as it's read on the page.
import shading { vec2 }
import test_tabs { BrowserTab, becomes_true, css, wait }
import ../chart { Link, Place }
import ../test_helpers/driving {
  click_all, click_middle_of, open_fresh_chart, open_world, paint, play_for, resize, tap, try_again,
}
import ../test_helpers/reading_back { rows }
import ../test_helpers/samples { idle_link, spit_bridge, tangle_bridge, tripod_bridge }
import ../test_helpers/viewing { run_frames, twin_world }

with test_tabs

test "the page says what a cut is doing, and the logbook says what it cost" {
  set_time_limit(12m)
  tab = open_world()
  var twin = twin_world()
  expect tab.is_visible("Every junction believes the truth.")
  tab.click("Logbook")
  expect tab.is_visible("Cut a link, and what it costs is written here.")
  tab.click("Close")

  tap(tab, spit_bridge.middle())
  twin.apply(:cut(spit_bridge))
  wait(100ms)
  expect tab.is_visible("1 loop. 4 routes lean on nothing, and the count has reached 5.")

  tab.click("3×")
  wait(12s)
  run_frames(edit twin, 361)
  dune_line = tab.attribute(css(".staircase:nth-of-type({Place.dune.id() + 2})"), "d") else ""
  expect dune_line.starts_with("M0 2H") and dune_line.ends_with("V16H120")

  tab.click("Logbook")
  (seconds, dropped) = (twin.logbook.entries[0].seconds(), twin.traffic.post.dropped)
  expect tab.texts(css("td"))
    == ["Cut Mill–Dune", "None", "{seconds}", "2", "{dropped}", "Try again"]
}

// ## A new chart, and a count that isn't final

test "the same cut can be compared after Start over, and the tour gives the cost of its own" {
  set_time_limit(48m)
  tab = open_fresh_chart()
  for _ in 0..2 {
    tab.click("Start over")
    tap(tab, spit_bridge.middle())
    play_for(tab, 1m)
  }

  same_cost = "Cut Mill–Dune | None | 25 | 2 | 28"
  expect rows(tab) == [same_cost, same_cost] and tab.texts(css(".dropped dd")) == ["28"]

  tab.click("Take the tour")
  expect rows(tab) == [same_cost, same_cost] and tab.texts(css(".dropped dd")) == ["0"]
  expect becomes_true(40s, () => tab.has_text(css(".caption"), "They only give up at 16"))
  tab.click("Pause")
  expect tab.texts(css(".caption"))[0].ends_with("That took 24 seconds, and dropped 19 parcels.")
  expect rows(tab) == ["Cut Mill–Dune | None | 24 | 2 | at least 19", same_cost, same_cost]
}

test "Start over interrupts an entry, and a cut on the new chart doesn't share it" {
  set_time_limit(48m)
  tab = open_fresh_chart()
  tap(tab, spit_bridge.middle())
  tab.click("Play")
  wait(500ms)
  tab.click("Pause")
  tab.click("Start over")
  tap(tab, tripod_bridge.middle())
  play_for(tab, 1m)
  expect rows(tab)
    == ["Cut Well–Anvil | None | 25 | 3 | 31", "Cut Mill–Dune (interrupted) | None | 1 | 2 | 0"]
}

fn cut_and_play_to_41(tab: BrowserTab) {
  play_for(tab, 15s)
  tap(tab, spit_bridge.middle())
  play_for(tab, 26s)
}

test "a settled entry says at least, until the last parcel that met its trouble has ended" {
  set_time_limit(48m)
  tab = open_fresh_chart()
  cut_and_play_to_41(tab)
  expect rows(tab) == ["Cut Mill–Dune (not settled yet) | None | 26 | 2 | 12"]
  for (time, parcels) in [(1s, "at least 13"), (5s, "at least 22"), (1s, "23")] {
    play_for(tab, time)
    expect rows(tab) == ["Cut Mill–Dune | None | 27 | 2 | {parcels}"]
  }
}

test "an unfinished count says so for good after Start over or a changed past, and sorts by number" {
  set_time_limit(48m)
  tab = open_fresh_chart()
  cut_and_play_to_41(tab)
  play_for(tab, 1s)
  tab.click("Start over")
  cut_and_play_to_41(tab)
  play_for(tab, 1s)
  try_again(tab)
  paint(tab, "Triggered", [:ivy])
  play_for(tab, 55s)
  unfinished = "Cut Mill–Dune | None | 27 | 2 | at least 13"
  expect rows(tab) == ["Cut Mill–Dune | None | 27 | 2 | 23", unfinished, unfinished]

  click_all(tab, ["Logbook", "Parcels dropped"])
  expect tab.texts(css("td:nth-child(5)")) == ["at least 13", "at least 13", "23"]
  for width in [320, 769, 1100] {
    resize(tab, vec2(F32(width), 700))
    expect not tab.overflows_horizontally(css("td"))
  }
}

// The buttons are found on the page, so one that's added later is tried too.
test "no button takes an entry out of the logbook or changes it, in the tour or out of it" {
  set_time_limit(48m)
  tab = open_fresh_chart()
  for link in [idle_link, spit_bridge] {
    tap(tab, link.middle())
    play_for(tab, 1200ms)
  }

  tap(tab, spit_bridge.middle())
  earlier = rows(tab)
  expect earlier
    == ["Cut Mill–Dune (interrupted) | None | 1 | 2 | 0", "Cut Kettle–Ladle | None | 0 | 0 | 0"]
  for mode in ["Explore", "Take the tour"] {
    if tab.is_visible(mode) { tab.click(mode) }
    for button in tab.bounding_boxes(css("button")) {
      if tab.is_visible(mode) { tab.click(mode) }
      click_middle_of(tab, button)
      if tab.count(css("dialog")) > 0 { tab.click("Close") }
      expect rows(tab) == earlier
    }
  }
}

test "a reload begins with an empty logbook" {
  set_time_limit(12m)
  tab = open_fresh_chart()
  tap(tab, spit_bridge.middle())
  expect rows(tab).size == 1
  tab.reload()
  wait(100ms)
  expect rows(tab).is_empty()
}

// ## The remedies that an entry names

test "an entry names a remedy and the one that replaced it during the trouble" {
  set_time_limit(48m)
  tab = open_fresh_chart()
  paint(tab, "Split horizon", [:marram])
  play_for(tab, 15s)
  tab.click("Cut")
  tap(tab, spit_bridge.middle())
  play_for(tab, 2s)
  paint(tab, "Poison reverse", [:marram])
  play_for(tab, 43s)
  expect rows(tab) == ["Cut Mill–Dune | Split horizon, Poison reverse | 27 | 2 | 23"]
}

test "an entry names the remedy of a neighbor across a cut link" {
  set_time_limit(12m)
  tab = open_fresh_chart()
  play_for(tab, 5s)
  tap(tab, idle_link.middle())
  paint(tab, "Triggered", [:ladle])
  play_for(tab, 10s)
  tab.click("Cut")
  tap(tab, Link { a: :kettle, b: :spout }.middle())
  play_for(tab, 25s)
  expect rows(tab)
    == ["Cut Kettle–Spout | Triggered | 0 | 0 | 0", "Cut Kettle–Ladle | None | 0 | 0 | 0"]
}

test "the logbook names the one remedy that made the difference when a cut was tried again" {
  set_time_limit(12m)
  tab = open_fresh_chart()
  play_for(tab, 20s)
  tap(tab, Link { a: :marram, b: :shingle }.middle())
  play_for(tab, 40s)
  try_again(tab)
  paint(tab, "Hold-down", [:shingle])
  play_for(tab, 50s)
  expect rows(tab)
    == ["Cut Marram–Shingle | Hold-down | 1 | 0 | 1", "Cut Marram–Shingle | None | 15 | 2 | 7"]
}

// ## Room

fn cut_with_four_remedies(tab: BrowserTab) {
  for brush in ["Poison reverse", "Triggered", "Hold-down", "Sequence"] {
    paint(tab, brush, [:gorse])
  }

  tab.click("Cut")
  tap(tab, tangle_bridge.middle())
}

test "the logbook shows four remedies in full" {
  set_time_limit(48m)
  tab = open_world()
  cut_with_four_remedies(tab)
  wait(30s)
  tab.click("Logbook")
  for size in [vec2(1100, 700), vec2(390, 800)] {
    resize(tab, size)
    expect tab.texts(css("td"))[1] == "Poison reverse, Triggered, Hold-down, Sequence"
    expect not tab.overflows_horizontally(css("td"))
  }
}

test "no cause or remedy in a full logbook is cut off, in a window of any width" {
  set_time_limit(12m)
  tab = open_world()

  // These moves have the longest causes, and the cut has all five remedies.
  tab.click("Lighthouse")
  for _ in 0..24 {
    for place in [Place.burdock, :bramble] { tap(tab, place.at()) }
  }

  tap(tab, Place.harbor.at())
  paint(tab, "Split horizon", [:ivy])
  cut_with_four_remedies(tab)
  wait(100ms)
  tab.click("Pause")
  tab.click("Logbook")
  for width in [320, 390, 560, 640, 700, 768, 769, 820, 900, 1000, 1100, 1920] {
    resize(tab, vec2(F32(width), 700))
    expect tab.texts(css("td"))[1]
      == "Split horizon, Poison reverse, Triggered, Hold-down, Sequence"
    expect tab.texts(css("td:nth-child(1)"))[..3] == [
      "Cut Market–Bramble (not settled yet)",
      "Moved the lighthouse to Harbor (began in earlier trouble) (interrupted)",
      "Moved the lighthouse to Bramble (began in earlier trouble) (interrupted)",
    ]
    expect not tab.overflows_horizontally(css("td"))

    frame = tab.bounding_box(css("dialog"))
    cells = tab.bounding_boxes(css("td:nth-child(-n + 2)"))
    expect cells.size == 100
    expect tab.count(css("td button")) == 50 and not tab.overflows_horizontally(css("dialog"))
    for cell in tab.bounding_boxes(css("td, td button")) {
      expect frame.x <= cell.x <= frame.x + frame.width - cell.width
    }

    // A narrower window has cards, with the headings beside the figures.
    if width > 768 {
      expect not tab.overflows_horizontally(css("th:nth-child(-n + 5) *"))
      expect tab.texts(css("th:nth-child(-n + 5)"))
        == ["What happened", "Remedies", "Seconds to settle", "Longest loop", "Parcels dropped"]
    }
  }
}
