// Try again, as it's done on the page.
import test_tabs { BrowserTab, css }
import ../chart { Place }
import ../test_helpers/driving {
  drag, drag_by_keys, open_fresh_chart, open_fresh_chart_by_keys, paint, play_by_keys, play_for,
  press_all, tab_to, tap, try_again, try_again_by_keys,
}
import ../test_helpers/reading_back { account, buttons, card_of, marks, notices, rows, stop_shown }
import ../test_helpers/samples { spit, spit_bridge }

with test_tabs

test "README.md's example runs as shown" {
  set_time_limit(24m)
  tab = open_fresh_chart()
  tab.click("Step forward")
  expect stop_shown(tab) == ["0:10"]
  tap(tab, spit_bridge.middle())
  expect tab.is_visible("1 loop. 4 routes lean on nothing, and the count has reached 5.")
  play_for(tab, 40s)
  first = "Cut Mill–Dune | None | 27 | 2 | 23"
  expect rows(tab) == [first]

  try_again(tab)
  paint(tab, "Split horizon", spit)
  expect stop_shown(tab) == ["0:00"] and notices(tab) == ["Cut Mill–Dune comes in 10 seconds"]
  play_for(tab, 30s)
  expect rows(tab) == ["Cut Mill–Dune | Split horizon | 7 | 0 | 5", first]
}

test "Try again repeats a cut, a pouring and a mend under the remedy that's painted" {
  set_time_limit(12m)
  tab = open_fresh_chart()
  play_for(tab, 15s)
  tap(tab, spit_bridge.middle())
  play_for(tab, 2s)
  tab.click("Parcels")
  for _ in 0..10 { tap(tab, Place.point.at()) }
  play_for(tab, 43s)
  tab.click("Cut")
  tap(tab, spit_bridge.middle())
  play_for(tab, 15s)

  tab.click("Play")
  try_again(tab)
  expect tab.count(css("dialog")) == 0 and tab.is_visible("Play") and tab.count(css(".rushed")) == 0
  paint(tab, "Split horizon", spit)
  play_for(tab, 70s)
  expect account(tab) == "732 = 702 + 17 + 13" and marks(tab) == 2
  expect rows(tab)
    == ["Cut Mill–Dune | Split horizon | 6 | 0 | 13", "Cut Mill–Dune | None | 27 | 2 | 33"]
}

test "Try again warns of a timeline that's too short, and goes once the cut is five minutes old" {
  set_time_limit(48m)
  tab = open_fresh_chart()
  tap(tab, spit_bridge.middle())
  play_for(tab, 1m)
  try_again(tab)
  expect tab.is_visible("60 seconds ago")
    and tab.has_text(css(".rushed"), "a remedy may not take hold in time")
  expect card_of(tab, :dune).belief() == "It believes it's 2 hops away, by Mill."
  paint(tab, "Split horizon", spit)
  play_for(tab, 1m)
  expect tab.count(css(".rushed")) == 0 and buttons(tab) == ["Try again", ""]
  expect rows(tab)
    == ["Cut Mill–Dune | Split horizon | 11 | 2 | 13", "Cut Mill–Dune | None | 25 | 2 | 28"]

  play_for(tab, 5m)
  expect tab.texts(css(".times time")) == ["1:00", "6:00"] and buttons(tab) == ["", ""]
}

// The crosshair begins and ends between Well and Anvil, and the stroke reaches the whole Tripod.
fn paint_tripod_by_keys(tab: BrowserTab, brush_key: Str) {
  tab_to(tab, css("canvas"), "shift+tab")
  press_all(tab, "{brush_key} shift+left")
  drag_by_keys(tab, "shift+left shift+left left")
  press_all(tab, "right shift+right shift+right shift+right")
}

test "by the keys alone, one cut is tried under no remedy, split horizon and poison reverse" {
  set_time_limit(48m)
  tab = open_fresh_chart_by_keys()
  play_by_keys(tab, 15s)
  tab_to(tab, css("canvas"), "shift+tab")
  press_all(tab, "shift+left shift+left shift+left right down down down space")
  play_by_keys(tab, 75s)

  try_again_by_keys(tab)
  expect tab.is_visible("85 seconds ago") and account(tab) == "58 = 43 + 15 + 0"
  paint_tripod_by_keys(tab, "5")
  expect tab.is_visible("Cut Well–Anvil comes in 10 seconds")
  play_by_keys(tab, 85s)
  expect account(tab).ends_with(" + 63")

  try_again_by_keys(tab)
  paint_tripod_by_keys(tab, "6")
  play_by_keys(tab, 85s)
  expect buttons(tab) == ["Try again", "", ""]
    and rows(tab) == [
      "Cut Well–Anvil | Poison reverse | 21 | 3 | 12",
      "Cut Well–Anvil | Split horizon | 53 | 3 | 63",
      "Cut Well–Anvil | None | 28 | 3 | 29",
    ]
}

test "a link that was built comes again too, and then no longer interrupts the cut" {
  set_time_limit(24m)
  tab = open_fresh_chart()
  play_for(tab, 15s)
  tap(tab, spit_bridge.middle())
  play_for(tab, 10s)
  tab.click("Build")
  drag(tab, [Place.point.at(), Place.spout.at()])
  play_for(tab, 35s)
  first = "Cut Mill–Dune (interrupted) | None | 10 | 2 | 6"
  expect rows(tab) == [first] and account(tab) == "619 = 590 + 23 + 6"
  expect card_of(tab, :dune).belief() == "It believes it's 9 hops away, by Marram."

  try_again(tab)
  paint(tab, "Poison reverse", spit)
  play_for(tab, 11s)
  expect notices(tab) == ["Build Point–Spout comes in 9 seconds"]
  play_for(tab, 44s)
  expect rows(tab) == ["Cut Mill–Dune | Poison reverse | 6 | 0 | 3", first]
  expect account(tab) == "610 = 584 + 23 + 3"
}

test "a move of the lighthouse is tried again with a hold-down on its old place" {
  set_time_limit(24m)
  tab = open_fresh_chart()
  play_for(tab, 15s)
  tab.click("Lighthouse")
  tap(tab, Place.tarn.at())
  play_for(tab, 45s)
  first = "Moved the lighthouse to Tarn | None | 20 | 2 | 2"
  expect rows(tab) == [first]

  try_again(tab)
  paint(tab, "Hold-down", [:harbor])
  expect notices(tab) == ["Move the lighthouse to Tarn comes in 10 seconds"]
  play_for(tab, 55s)
  expect rows(tab) == ["Moved the lighthouse to Tarn | Hold-down | 19 | 2 | 28", first]
  expect account(tab) == "613 = 553 + 32 + 28"
}

test "a cut is tried again with its remedy washed off" {
  set_time_limit(24m)
  tab = open_fresh_chart()
  paint(tab, "Split horizon", spit)
  play_for(tab, 15s)
  tab.click("Cut")
  tap(tab, spit_bridge.middle())
  play_for(tab, 45s)
  first = "Cut Mill–Dune | Split horizon | 6 | 0 | 3"
  expect rows(tab) == [first]

  try_again(tab)
  paint(tab, "Wash", spit)
  expect notices(tab) == ["Cut Mill–Dune comes in 10 seconds"]
  play_for(tab, 55s)
  expect rows(tab) == ["Cut Mill–Dune | None | 27 | 2 | 23", first]
  expect account(tab) == "595 = 556 + 16 + 23"
}

test "building along a cut link comes again as a mend, whose mark has the other color" {
  set_time_limit(12m)
  tab = open_fresh_chart()
  play_for(tab, 12s)
  tap(tab, spit_bridge.middle())
  play_for(tab, 3s)
  tab.click("Build")
  drag(tab, [Place.dune.at(), Place.mill.at()])
  try_again(tab)
  tab.click("Parcels")
  tap(tab, Place.harbor.at())
  play_for(tab, 11s)
  expect notices(tab) == ["Mend Dune–Mill comes in 2 seconds"]

  play_for(tab, 3s)
  expect marks(tab) == 2 and tab.count(css(".mark.begins-trouble")) == 1
  expect account(tab) == "176 = 157 + 19 + 0"
  entry = "Cut Mill–Dune (interrupted) | None | 3 | 2 | 0"
  expect rows(tab) == [entry, entry]
}
