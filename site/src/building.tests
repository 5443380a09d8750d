// What the page says when Build refuses a link.
import random
import shading { Vec2, vec2 }
import test_tabs { BrowserTab, css, wait }
import ./chart { Link, Place }
import ./stage { Stage }
import ./test_helpers/viewing { is_inside, open_paused, play_for, point_to, press_all }
import ./test_models/surveyor { reason_against, square_of_gap }

with test_tabs

const usual_hint = "Build. Drag from one junction to another to link them."

fn drag(tab: BrowserTab, from: Vec2, to: Vec2) {
  point_to(tab, from)
  tab.pointer_down()
  point_to(tab, to)
  tab.pointer_up()
}

// All that shows in the hint's place.
fn words(tab: BrowserTab) -> List<Text> { tab.texts(css(".hint, .notices p")) }

const refusals: List<(Place, Place, Text)> = [
  (:point, :mill, "Point and Mill are too far apart to link."),
  (:spout, :harbor, "Spout and Harbor are too far apart to link."),
  (:dune, :shingle, "That link would pass too near Marram."),
  (:mill, :dune, "Mill and Dune are already linked."),
]

test "a refused link gives its first reason, and the sea or a new link leaves the usual hint" {
  set_time_limit(12m)
  tab = open_paused()
  tab.click("Build")
  for (from, to, reason) in refusals {
    drag(tab, from.at(), to.at())
    expect words(tab) == [reason]
  }

  drag(tab, Place.point.at(), vec2(10, 8))
  expect words(tab) == [usual_hint] and tab.count(css(".mark")) == 0
  drag(tab, Place.point.at(), Place.spout.at())
  expect words(tab) == [usual_hint] and tab.count(css(".mark")) == 1
}

test "a reason hides the timeline's notices, until a touch, a tool or a move along the timeline" {
  set_time_limit(12m)
  tab = open_paused()
  tab.click("Restart")
  drag(tab, Place.dune.at(), Place.dune.at())
  for button in ["Logbook", "Try again", "Hold-down"] { tab.click(button) }
  drag(tab, Place.holly.at(), Place.holly.at())
  tab.click("Build")
  notices = words(tab)
  expect notices.size == 2

  (from, to, reason) = refusals[0]
  drag(tab, from.at(), to.at())
  point_to(tab, Place.ivy.at())
  expect words(tab) == [reason]
  tab.pointer_down()
  expect words(tab) == notices
  tab.pointer_up()
  expect words(tab) == notices

  for button in ["Build", "Step forward", "Step back", "Timeline", "Now", "Start over"] {
    drag(tab, from.at(), to.at())
    play_for(tab, 1s)
    expect words(tab) == [reason]
    if button == "Timeline" { tab.press_in(button, "left") } else { tab.click(button) }
    expect not words(tab).has(reason)
  }
}

test "a finger gets each reason, which can be read in full in a narrow window and a low one" {
  set_time_limit(12m)
  tab = open_paused()
  tab.click("Build")
  longest = (Place.burdock, Place.shingle, Text("Burdock and Shingle are too far apart to link."))
  for size in [vec2(320, 570), vec2(568, 320)] {
    tab.resize(size.x.to_int_clamped(), size.y.to_int_clamped())
    wait(200ms)
    for (from, to, reason) in refusals + [longest] {
      (down, up) =
        (Stage(size).to_window(from.at()).to_f64(), Stage(size).to_window(to.at()).to_f64())
      tab.finger_down(css("canvas"), down.x, down.y)
      tab.finger_move(css("canvas"), up.x, up.y)
      tab.finger_up()
      (line, room) = (tab.bounding_box(css(".refusal")), tab.bounding_box(css(".notices")))
      expect words(tab) == [reason] and is_inside(line, size) and line.height <= room.height
      expect not tab.overflows_horizontally(css(".notices"))
    }
  }

  tab.click("Help")
  for limit in ["up to 60 units long", "at least 3.5 units from"] {
    expect tab.has_text(css("dialog"), limit)
  }
}

test "the keys get each reason too" {
  set_time_limit(12m)
  tab = open_paused()
  tab.click("Build")
  tab.focus(css("canvas"))
  for (way_there, stroke, reason) in [
    ("shift+left left left shift+up", "shift+left shift+left shift+up", refusals[3].2),
    ("left", "shift+left shift+left left left left left", refusals[2].2),
    ("shift+left shift+down", "shift+right ".repeat(6), refusals[0].2),
  ] {
    press_all(tab, way_there)
    tab.key_down("space")
    press_all(tab, stroke)
    tab.key_up("space")
    tab.press("up")
    tab.press("down")
    expect words(tab) == [reason]
  }
}

test "a drag between any two junctions builds a link, or else says why not and changes nothing" {
  set_time_limit(24m)
  tab = open_paused()
  play_for(tab, 3s)
  tab.click("Build")
  var dice = random.new(1), links = copy chart.links
  for _ in 0..60 {
    // Most pairs are too far apart, so the second junction is drawn from the nearer half.
    from = Place.all[dice.below(Place.all.size)]
    to = Place.all.sorted_by(place => square_of_gap(from, place))[1
      + dice.below(Place.all.size / 2)]
    reason = reason_against(Link { a: from, b: to }, links)
    if reason is none { links.push(Link { a: from, b: to }) }

    // The past has none of the new links, so only what the first chart refuses is tried there.
    is_past = reason_against(Link { a: from, b: to }, chart.links) is not none
    tab.type("Timeline", if is_past { "-120" } else { "0" })
    drag(tab, from.at(), to.at())
    expect words(tab) == [reason else usual_hint]
    expect tab.count(css(".mark")) == links.size - chart.links.size
    expect tab.is_visible("2 seconds ago") == is_past
  }
}
