// Try again, as it's done on the page.
import test_tabs { css }
import ../chart { Place }
import ../test_helpers/driving { drag, open_fresh_chart, paint, play_for, tap, try_again }
import ../test_helpers/reading_back { account, card_of, marks, notices, rows }
import ../test_helpers/samples { spit, spit_bridge }

with test_tabs

test "a link that was built comes again too, and then no longer interrupts the cut" {
  set_time_limit(24m)
  tab = open_fresh_chart()
  play_for(tab, 15s)
  tap(tab, spit_bridge.middle())
  play_for(tab, 10s)
  tab.click("Build")
  drag(tab, [Place.point.at(), Place.spout.at()])
  play_for(tab, 35s)
  first = "Cut Mill–Dune (interrupted) | None | 10 | 2 | 6"
  expect rows(tab) == [first] and account(tab) == "619 = 590 + 23 + 6"
  expect card_of(tab, :dune).belief() == "It believes it's 9 hops away, by Marram."

  try_again(tab)
  paint(tab, "Poison reverse", spit)
  play_for(tab, 11s)
  expect notices(tab) == ["Build Point–Spout comes in 9 seconds"]
  play_for(tab, 44s)
  expect rows(tab) == ["Cut Mill–Dune | Poison reverse | 6 | 0 | 3", first]
  expect account(tab) == "610 = 584 + 23 + 3"
}

test "a move of the lighthouse is tried again with a hold-down on its old place" {
  set_time_limit(24m)
  tab = open_fresh_chart()
  play_for(tab, 15s)
  tab.click("Lighthouse")
  tap(tab, Place.tarn.at())
  play_for(tab, 45s)
  first = "Moved the lighthouse to Tarn | None | 20 | 2 | 2"
  expect rows(tab) == [first]

  try_again(tab)
  paint(tab, "Hold-down", [:harbor])
  expect notices(tab) == ["Move the lighthouse to Tarn comes in 10 seconds"]
  play_for(tab, 55s)
  expect rows(tab) == ["Moved the lighthouse to Tarn | Hold-down | 19 | 2 | 28", first]
  expect account(tab) == "613 = 553 + 32 + 28"
}

test "a cut is tried again with its remedy washed off" {
  set_time_limit(24m)
  tab = open_fresh_chart()
  paint(tab, "Split horizon", spit)
  play_for(tab, 15s)
  tab.click("Cut")
  tap(tab, spit_bridge.middle())
  play_for(tab, 45s)
  first = "Cut Mill–Dune | Split horizon | 6 | 0 | 3"
  expect rows(tab) == [first]

  try_again(tab)
  paint(tab, "Wash", spit)
  expect notices(tab) == ["Cut Mill–Dune comes in 10 seconds"]
  play_for(tab, 55s)
  expect rows(tab) == ["Cut Mill–Dune | None | 27 | 2 | 23", first]
  expect account(tab) == "595 = 556 + 16 + 23"
}

test "building along a cut link comes again as a mend, whose mark has the other color" {
  set_time_limit(12m)
  tab = open_fresh_chart()
  play_for(tab, 12s)
  tap(tab, spit_bridge.middle())
  play_for(tab, 3s)
  tab.click("Build")
  drag(tab, [Place.dune.at(), Place.mill.at()])
  try_again(tab)
  tab.click("Parcels")
  tap(tab, Place.harbor.at())
  play_for(tab, 11s)
  expect notices(tab) == ["Mend Dune–Mill comes in 2 seconds"]

  play_for(tab, 3s)
  expect marks(tab) == 2 and tab.count(css(".mark.begins-trouble")) == 1
  expect account(tab) == "176 = 157 + 19 + 0"
  entry = "Cut Mill–Dune (interrupted) | None | 3 | 2 | 0"
  expect rows(tab) == [entry, entry]
}
