// What the page says when Build refuses a link.
import shading { Vec2, vec2 }
import test_tabs { BrowserTab, css }
import ./chart { Place }
import ./viewing { open_paused, point_to }

with test_tabs

const usual_hint = "Build. Drag from one junction to another to link them."

fn drag(tab: BrowserTab, from: Vec2, to: Vec2) {
  point_to(tab, from)
  tab.pointer_down()
  point_to(tab, to)
  tab.pointer_up()
}

// All that shows in the hint's place.
fn words(tab: BrowserTab) -> List<Text> { tab.texts(css(".hint, .notices p")) }

const refusals: List<(Place, Place, Text)> = [
  (:point, :mill, "Point and Mill are too far apart to link."),
  (:spout, :harbor, "Spout and Harbor are too far apart to link."),
  (:dune, :shingle, "That link would pass too near Marram."),
  (:mill, :dune, "Mill and Dune are already linked."),
]

test "a refused link gives its first reason, and the sea or a new link leaves the usual hint" {
  set_time_limit(12m)
  tab = open_paused()
  tab.click("Build")
  for (from, to, reason) in refusals {
    drag(tab, from.at(), to.at())
    expect words(tab) == [reason]
  }

  drag(tab, Place.point.at(), vec2(10, 8))
  expect words(tab) == [usual_hint] and tab.count(css(".mark")) == 0
  drag(tab, Place.point.at(), Place.spout.at())
  expect words(tab) == [usual_hint] and tab.count(css(".mark")) == 1
}
