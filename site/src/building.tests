// What the page says when Build refuses a link.
import random
import shading { Vec2, vec2 }
import test_tabs { BrowserTab, css }
import ./chart { Link, Place }
import ./viewing { open_paused, play_for, point_to }

with test_tabs

const usual_hint = "Build. Drag from one junction to another to link them."

fn drag(tab: BrowserTab, from: Vec2, to: Vec2) {
  point_to(tab, from)
  tab.pointer_down()
  point_to(tab, to)
  tab.pointer_up()
}

// All that shows in the hint's place.
fn words(tab: BrowserTab) -> List<Text> { tab.texts(css(".hint, .notices p")) }

const refusals: List<(Place, Place, Text)> = [
  (:point, :mill, "Point and Mill are too far apart to link."),
  (:spout, :harbor, "Spout and Harbor are too far apart to link."),
  (:dune, :shingle, "That link would pass too near Marram."),
  (:mill, :dune, "Mill and Dune are already linked."),
]

test "a refused link gives its first reason, and the sea or a new link leaves the usual hint" {
  set_time_limit(12m)
  tab = open_paused()
  tab.click("Build")
  for (from, to, reason) in refusals {
    drag(tab, from.at(), to.at())
    expect words(tab) == [reason]
  }

  drag(tab, Place.point.at(), vec2(10, 8))
  expect words(tab) == [usual_hint] and tab.count(css(".mark")) == 0
  drag(tab, Place.point.at(), Place.spout.at())
  expect words(tab) == [usual_hint] and tab.count(css(".mark")) == 1
}

// ## A slow surveyor, who works in whole numbers

fn offset(from: Place, to: Place) -> (Int, Int) {
  ((to.x - from.x).to_int_clamped(), (to.y - from.y).to_int_clamped())
}

fn square_of_gap(a: Place, b: Place) -> Int {
  (x, y) = offset(a, b)
  x * x + y * y
}

// The square of a junction's distance from a link, times the square of the link's length.
fn clearance(place: Place, link: Link) -> Int {
  ((x, y), (across, down)) = (offset(link.a, place), offset(link.a, link.b))
  length = square_of_gap(link.a, link.b)
  if 0 < x * across + y * down < length { return (x * down - y * across).pow(2) }
  min(square_of_gap(place, link.a), square_of_gap(place, link.b)) * length
}

fn reason_against(link: Link, links: [Link]) -> Text? {
  if link.a == link.b { return none }
  if links.has(link) or links.has(Link { a: link.b, b: link.a }) {
    return "{link.a.title} and {link.b.title} are already linked."
  }

  length = square_of_gap(link.a, link.b)
  if length > 60 * 60 {
    return "{link.a.title} and {link.b.title} are too far apart to link."
  }

  others = Place.all.filter(place => place != link.a and place != link.b)
  nearest = try others.min_by(place => clearance(place, link))
  if clearance(nearest, link) * 4 >= 7 * 7 * length { return none }
  "That link would pass too near {nearest.title}."
}

test "a drag between any two junctions builds a link, or else says why not and changes nothing" {
  set_time_limit(24m)
  tab = open_paused()
  play_for(tab, 3s)
  tab.click("Build")
  var dice = random.new(1), links = copy chart.links
  for _ in 0..60 {
    // Most pairs are too far apart, so the second junction is drawn from the nearer half.
    from = Place.all[dice.below(Place.all.size)]
    to = Place.all.sorted_by(place => square_of_gap(from, place))[1
      + dice.below(Place.all.size / 2)]
    reason = reason_against(Link { a: from, b: to }, links)
    if reason is none { links.push(Link { a: from, b: to }) }

    tab.type("Timeline", if reason is none { "0" } else { "-120" })
    drag(tab, from.at(), to.at())
    expect words(tab) == [reason else usual_hint]
    expect tab.count(css(".mark")) == links.size - chart.links.size
    expect tab.is_visible("2 seconds ago") == (reason is not none)
  }
}
