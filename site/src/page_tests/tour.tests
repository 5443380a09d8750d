// The tour, as it's watched on the page.
import shading { vec2 }
import test_tabs { BrowserTab, becomes_true, css, wait }
import ../chart { Place }
import ../test_helpers/driving {
  click_all, drag_timeline_to, look, open_world, paint, play_for, tap, try_again,
}
import ../test_helpers/reading_back { account, rows }
import ../test_helpers/samples { spit }
import ../test_helpers/viewing { color_on }

with test_tabs

test "the tour plays by itself until the viewer touches the chart" {
  set_time_limit(12m)
  tab = open_world()
  expect tab.is_visible("Tour, 1 of 8") and tab.has_text(css(".caption"), "Watch the bridge")
  wait(5500ms)
  expect tab.has_text(css(".caption"), "The bridge is gone")
    and tab.has_text(css(".summary"), "1 loop.")

  tab.click("Next")
  expect tab.is_visible("Tour, 2 of 8") and tab.has_text(css(".caption"), "split horizon")
  tap(tab, vec2(10, 10))
  expect not tab.has_text(css(".story"), "Tour, ")
  tab.click("Take the tour")
  expect tab.is_visible("Tour, 1 of 8")
}

test "after Next at 24 seconds, split horizon shows no loop, and the logbook agrees" {
  set_time_limit(48m)
  tab = open_world()
  wait(23800ms)
  tab.press("n")
  expect tab.has_text(css(".caption"), "Here's a remedy")
  expect becomes_true(30s, () => tab.has_text(css(".caption"), "no echo to believe"))
  while tab.is_visible("Tour, 2 of 8") {
    expect not tab.has_text(css(".summary"), "the count has reached")
    wait(200ms)
  }

  tab.click("Logbook")
  expect tab.texts(css("td:nth-child(1)")) == ["Cut Mill–Dune", "Cut Mill–Dune (interrupted)"]
  expect tab.texts(css("td:nth-child(2)")) == ["Split horizon", "None"]
  expect tab.texts(css("td:nth-child(4)")) == ["0", "2"]
}

// ## Going back during it

// The captions from here to lesson 3, each with the account that it first appears with.
fn captions_until_lesson_3(tab: BrowserTab) -> List<(Text, Text)> {
  var seen = List<(Text, Text)>()
  while not tab.is_visible("Tour, 3 of 8") {
    wait(100ms)
    caption = tab.texts(css(".caption"))[0]
    if seen.last()?.0 != caption { seen.push((caption, account(tab))) }
  }

  seen
}

test "the tour goes on after a look back into lesson 1, as if there had been none" {
  set_time_limit(48m)
  tab = open_world()
  var outcomes = List<(List<(Text, Text)>, List<Text>)>()
  for looks_back in [false, true] {
    tab.reload()
    wait(100ms)
    click_all(tab, ["Explore", "Take the tour"])
    play_for(tab, 51s)
    expect tab.is_visible("Tour, 2 of 8") and tab.has_text(css(".caption"), "no echo to believe")
    if looks_back {
      drag_timeline_to(tab, 15.0 / 51.0)
      tap(tab, Place.marram.at())
      expect tab.is_visible("36 seconds ago") and tab.has_text(css(".summary"), "1 loop.")
      expect tab.is_visible("Tour, 1 of 8") and tab.has_text(css(".caption"), "The bridge is gone")
      play_for(tab, 36s)
    }

    tab.click("3×")
    outcomes.push((captions_until_lesson_3(tab), rows(tab)))
  }

  expect outcomes[0] == outcomes[1] and outcomes[0].1.size == 2
}

test "Try again leaves the tour running, and Next returns to the present without the warning" {
  set_time_limit(12m)
  tab = open_world()
  wait(8s)
  try_again(tab)
  expect tab.count(css(".rushed")) == 1 and tab.has_text(css(".caption"), "Watch the bridge")
  tab.click("Next")
  expect tab.is_visible("Tour, 2 of 8") and tab.count(css(".rushed, .timeline.past")) == 0
  expect rows(tab)[0].starts_with("Cut Mill–Dune (interrupted) | None | 3 |")
}

// Presses Next every two seconds from when the page opens.
fn open_and_skip(presses: Int) -> BrowserTab {
  tab = open_world()
  for press in 0..presses {
    wait(if press == 0 { 1800ms } else { 2s })
    tab.click("Next")
  }

  tab
}

test "after Next, Try again shows the lesson whose cut it is, with its remedy painted" {
  set_time_limit(48m)
  tab = open_and_skip(1)
  play_for(tab, 20s)
  first = "Cut Mill–Dune | Split horizon | 7 | 0 | at least 4"
  expect rows(tab) == [first]

  try_again(tab)
  expect tab.is_visible("Tour, 2 of 8")
  look(tab)
  for place in spit {
    ring = color_on(tab, place.at() + vec2(0, -2.5))
    expect ring.g > 220 and ring.g > ring.r + 50
  }

  paint(tab, "Triggered", [:point])
  play_for(tab, 1m)
  expect rows(tab) == ["Cut Mill–Dune | Split horizon, Triggered | 7 | 0 | 5", first]
}

test "after four presses of Next, Try again doesn't bring back the remedy of the lesson before" {
  set_time_limit(12m)
  tab = open_and_skip(4)
  play_for(tab, 30s)
  try_again(tab)
  expect tab.is_visible("Tour, 5 of 8")
  paint(tab, "Triggered", [:harbor])
  play_for(tab, 1m)
  expect rows(tab)[0] == "Cut Market–Bramble | Triggered | 14 | 5 | 37"
}
