// Building a link, and what the page says when it refuses one.
import random
import shading { vec2 }
import test_tabs { css, wait }
import ../chart { Link, Place }
import ../stage { Stage }
import ../test_helpers/driving {
  drag, drag_by_keys, open_fresh_chart, play_for, point_to, press_all, put_finger, resize,
  slide_finger, swipe, try_again,
}
import ../test_helpers/reading_back { card_of, marks, notices, open_card, rows }
import ../test_helpers/viewing { is_inside }
import ../test_models/surveyor { reason_against, square_of_gap }

with test_tabs

const usual_hint = "Build. Drag from one junction to another to link them."

const refusals: List<(Place, Place, Text)> = [
  (:point, :mill, "Point and Mill are too far apart to link."),
  (:spout, :harbor, "Spout and Harbor are too far apart to link."),
  (:dune, :shingle, "That link would pass too near Marram."),
  (:mill, :dune, "Mill and Dune are already linked."),
]

test "a refused link gives its first reason, and the sea or a new link leaves the usual hint" {
  set_time_limit(12m)
  tab = open_fresh_chart()
  tab.click("Build")
  for (from, to, reason) in refusals {
    drag(tab, [from.at(), to.at()])
    expect notices(tab) == [reason]
  }

  drag(tab, [Place.point.at(), vec2(10, 8)])
  expect notices(tab) == [usual_hint] and marks(tab) == 0
  drag(tab, [Place.point.at(), Place.spout.at()])
  expect notices(tab) == [usual_hint] and marks(tab) == 1
}

test "a reason hides the timeline's notices, until a touch, a tool or a move along the timeline" {
  set_time_limit(12m)
  tab = open_fresh_chart()
  tab.click("Restart")
  drag(tab, [Place.dune.at(), Place.dune.at()])
  try_again(tab)
  tab.click("Hold-down")
  drag(tab, [Place.holly.at(), Place.holly.at()])
  tab.click("Build")
  earlier = notices(tab)
  expect earlier.size == 2

  (from, to, reason) = refusals[0]
  drag(tab, [from.at(), to.at()])
  point_to(tab, Place.ivy.at())
  expect notices(tab) == [reason]
  tab.pointer_down()
  expect notices(tab) == earlier
  tab.pointer_up()
  expect notices(tab) == earlier

  for button in ["Build", "Step forward", "Step back", "Timeline", "Now", "Start over"] {
    drag(tab, [from.at(), to.at()])
    play_for(tab, 1s)
    expect notices(tab) == [reason]
    if button == "Timeline" { tab.press_in(button, "left") } else { tab.click(button) }
    expect not notices(tab).has(reason)
  }
}

test "a finger gets each reason, which can be read in full in a narrow window and a low one" {
  set_time_limit(12m)
  tab = open_fresh_chart()
  tab.click("Build")
  longest = (Place.burdock, Place.shingle, Text("Burdock and Shingle are too far apart to link."))
  for size in [vec2(320, 570), vec2(568, 320)] {
    resize(tab, size)
    for (from, to, reason) in refusals + [longest] {
      swipe(tab, Stage(size).to_window(from.at()), Stage(size).to_window(to.at()))
      (line, room) = (tab.bounding_box(css(".refusal")), tab.bounding_box(css(".notices")))
      expect notices(tab) == [reason] and is_inside(line, size) and line.height <= room.height
      expect not tab.overflows_horizontally(css(".notices"))
    }
  }

  tab.click("Help")
  for limit in ["up to 60 units long", "at least 3.5 units from"] {
    expect tab.has_text(css("dialog"), limit)
  }
}

test "a finger that rests on a junction with Build gets no card, and can still build from there" {
  set_time_limit(12m)
  phone = vec2(390, 800)
  tab = open_fresh_chart(phone)
  tab.click("Build")
  put_finger(tab, Stage(phone).to_window(Place.point.at()))
  wait(1s)
  expect open_card(tab) is none
  slide_finger(tab, Stage(phone).to_window(Place.spout.at()))
  tab.finger_up()
  expect marks(tab) == 1 and rows(tab).is_empty() and notices(tab) == [usual_hint]
  expect card_of(tab, :point, phone).claims == ["Shingle says 4", "Spout is silent"]
}

test "the keys get each reason too" {
  set_time_limit(12m)
  tab = open_fresh_chart()
  tab.click("Build")
  tab.focus(css("canvas"))
  for (way_there, stroke, reason) in [
    ("shift+left left left shift+up", "shift+left shift+left shift+up", refusals[3].2),
    ("left", "shift+left shift+left left left left left", refusals[2].2),
    ("shift+left shift+down", "shift+right ".repeat(6), refusals[0].2),
  ] {
    press_all(tab, way_there)
    drag_by_keys(tab, stroke)
    tab.press("up")
    tab.press("down")
    expect notices(tab) == [reason]
  }
}

test "a drag between any two junctions builds a link, or else says why not and changes nothing" {
  set_time_limit(24m)
  tab = open_fresh_chart()
  play_for(tab, 3s)
  tab.click("Build")
  var dice = random.new(1), links = copy chart.links
  for _ in 0..60 {
    // Most pairs are too far apart, so the second junction is drawn from the nearer half.
    from = Place.all[dice.below(Place.all.size)]
    to = Place.all.sorted_by(place => square_of_gap(from, place))[1
      + dice.below(Place.all.size / 2)]
    reason = reason_against(Link { a: from, b: to }, links)
    if reason is none { links.push(Link { a: from, b: to }) }

    // The past has none of the new links, so only what the first chart refuses is tried there.
    is_past = reason_against(Link { a: from, b: to }, chart.links) is not none
    tab.type("Timeline", if is_past { "-120" } else { "0" })
    drag(tab, [from.at(), to.at()])
    expect notices(tab) == [reason else usual_hint]
    expect marks(tab) == links.size - chart.links.size
    expect tab.is_visible("2 seconds ago") == is_past
  }
}
