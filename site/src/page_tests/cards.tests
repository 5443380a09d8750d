// What a junction's card says, and where it goes.
import shading { Vec2, vec2 }
import test_tabs { BoundingBox, BrowserTab, css, wait }
import ../chart { Link, Place }
import ../stage { Stage }
import ../test_helpers/driving { drag, open_fresh_chart, open_world, point_to, resize, tap, window }
import ../test_helpers/reading_back { card_of, open_card }
import ../test_helpers/samples { spit_bridge }
import ../test_helpers/viewing { disc_of, is_inside, marked_places }
import ../tools { Tool }

with test_tabs

// ## What it says

test "resting on a junction shows what it has heard, and the truth if it's wrong" {
  set_time_limit(12m)
  tab = open_world()
  card = card_of(tab, :dune)
  expect card.title == "Dune" and card.sentences == ["It believes it's 2 hops away, by Mill."]
  expect card.claims == ["Mill says 1", "Marram says 3"]

  tap(tab, spit_bridge.middle())
  expect tab.count(css(".inspector")) == 0
  point_to(tab, Place.dune.at())
  expect tab.texts(css(".believed")) == ["Marram says 3"]
  expect tab.texts(css(".truth")) == ["In truth, there's no way."]
}

// These leave one way to the Spit and the Tripod, which goes round by the Long Way and the Atoll.
fn cut_all_but_the_longest_way(tab: BrowserTab) {
  for link in [
    Link { a: :harbor, b: :mill },
    Link { a: :mill, b: :chapel },
    Link { a: :forge, b: :orchard },
    Link { a: :harbor, b: :orchard },
    Link { a: :conch, b: :coral },
  ] {
    tap(tab, link.middle())
  }
}

test "a way of sixteen hops or more is too far to count, and only a missing one is no way" {
  set_time_limit(48m)
  tab = open_fresh_chart()
  cut_all_but_the_longest_way(tab)
  expect card_of(tab, :point).sentences == [
    "It believes it's 5 hops away, by Shingle.",
    "In truth, it's 18 hops away, too far to count.",
  ]

  tab.click("3×")
  wait(40s)
  expect tab.texts(css(".summary:not(.troubled)"))
    == ["4 junctions are too far to count, and the rest believe the truth."]
  for (place, hops) in [(Place.marram, 16), (:spout, 16), (:shingle, 17), (:point, 18)] {
    expect card_of(tab, place).sentences
      == ["It knows of no way.", "In truth, it's {hops} hops away, too far to count."]
  }

  expect card_of(tab, :dune).sentences == ["It believes it's 15 hops away, by Mill."]
  tab.click("Logbook")
  expect tab.texts(css("td:is(:nth-child(1), :nth-child(3))")) == ["Cut 5 links", "37"]
  tab.click("Close")

  tap(tab, spit_bridge.middle())
  wait(20s)
  expect tab.is_visible("1 junction is too far to count, and the rest believe the truth.")
  expect card_of(tab, :point).sentences == ["It knows of no way."]
}

// ## Where it goes

test "with any tool, by mouse or keys, a junction is marked for as long as its card is open" {
  set_time_limit(12m)
  tab = open_fresh_chart()
  for tool in Tool.all {
    tab.click(tool.label)
    expect marked_places(tab).is_empty()
    point_to(tab, Place.teasel.at())
    expect marked_places(tab) == [:teasel] and open_card(tab)?.title == "Teasel"
  }

  tab.focus(css("canvas"))
  tab.press("left")
  expect marked_places(tab) == [:harbor] and open_card(tab)?.title == "Harbor"
  tab.press("left")
  expect marked_places(tab).is_empty() and open_card(tab) is none
}

test "Teasel's card hides none of its neighbors, which are named for as long as it's open" {
  set_time_limit(12m)
  tab = open_world()
  point_to(tab, Place.teasel.at())
  card = tab.bounding_box(css(".inspector"))
  for place in [Place.teasel, :briar, :ivy, :gorse, :holly, :burdock] {
    expect not card.overlaps(disc_of(place, Stage(window)))
  }

  expect tab.texts(css(".neighbor")) == ["Briar", "Ivy", "Gorse", "Holly", "Burdock"]
  expect tab.texts(css(".neighbor.relied-on")) == ["Gorse"]
  point_to(tab, vec2(15, 80))
  expect tab.count(css(".neighbor")) == 0
}

// How far apart two boxes are, in pixels.
fn gap_between(a: BoundingBox, b: BoundingBox) -> F64 {
  across = max(max(a.x - b.x - b.width, b.x - a.x - a.width), 0.0)
  down = max(max(a.y - b.y - b.height, b.y - a.y - a.height), 0.0)
  (across * across + down * down).sqrt()
}

fn is_card_whole(tab: BrowserTab, size: Vec2) -> Bool {
  (card, list) = (tab.bounding_box(css(".inspector")), tab.bounding_box(css(".inspector ul")))
  is_inside(card, size) and list.y + list.height < card.y + card.height
}

fn check_card(tab: BrowserTab, place: Place, size: Vec2) {
  stage = Stage(size)
  point_to(tab, place.at(), size)
  card = tab.bounding_box(css(".inspector"))
  expect is_card_whole(tab, size) and not card.overlaps(disc_of(place, stage))
  expect marked_places(tab, size) == [place]
    and not card.overlaps(tab.bounding_box(css(".inspected")))

  neighbors = Place.all.filter(other => {
    chart.links.has(Link { a: place, b: other }) or chart.links.has(Link { a: other, b: place })
  })

  for neighbor in neighbors { expect not card.overlaps(disc_of(neighbor, stage)) }

  (titles, names) = (tab.texts(css(".neighbor")), tab.bounding_boxes(css(".neighbor")))
  expect titles.sorted() == neighbors.map(neighbor => Text(neighbor.title)).sorted()
  for order, name in names {
    expect is_inside(name, size) and not card.overlaps(name)
    own = neighbors.first_where(neighbor => neighbor.title == titles[order])
      else panic("it's listed")
    expect 0.0 < gap_between(name, disc_of(own, stage)) < 20.0

    // On a phone, the junctions are about as far apart as a name is long.
    if size.x < window.x { continue }
    expect names.count(other => other.overlaps(name)) == 1
    expect Place.all.min_by(other => gap_between(name, disc_of(other, stage))) == own
  }
}

const card_windows = [
  window,
  vec2(1920, 700),
  vec2(1920, 1080),
  vec2(1100, 1100),
  vec2(800, 390),
  vec2(390, 800),
]

test "every card leaves its junction and neighbors in sight, each beside its own name" {
  set_time_limit(48m)
  tab = open_world()
  tab.click("Pause")

  // Nearly every junction is now wrong, which adds a line to its card.
  tab.click("Lighthouse")
  tap(tab, Place.point.at())
  for size in card_windows {
    resize(tab, size)
    for place in Place.all { check_card(tab, place, size) }
  }
}

test "a card that grows while it's open still covers no neighbor" {
  set_time_limit(12m)
  tab = open_world()
  tab.click("Lighthouse")
  tap(tab, Place.teasel.at())
  point_to(tab, Place.teasel.at())
  before = tab.bounding_box(css(".inspector"))
  tab.focus("Start over")
  tab.press("enter")
  wait(100ms)
  expect tab.bounding_box(css(".inspector")).width > before.width + 50.0
  check_card(tab, :teasel, window)
}

test "links that were built are named too, and leave the card whole in a small window" {
  set_time_limit(12m)
  tab = open_world()
  tab.click("Build")
  for place in [Place.kettle, :nettle, :chapel, :pearl, :heath] {
    drag(tab, [Place.harbor.at(), place.at()])
  }

  tab.click("Lighthouse")
  tap(tab, Place.tarn.at())
  for size in [window, vec2(700, 600), vec2(390, 800)] {
    resize(tab, size)
    point_to(tab, Place.harbor.at(), size)
    expect tab.texts(css(".neighbor"))
      == ["Mill", "Market", "Orchard", "Kettle", "Nettle", "Chapel", "Pearl", "Heath"]
    expect is_card_whole(tab, size)
  }
}

test "a card that says too far, which is its longest line, still covers no neighbor" {
  set_time_limit(12m)
  tab = open_fresh_chart()
  cut_all_but_the_longest_way(tab)
  for size in card_windows {
    resize(tab, size)
    for place in [Place.marram, :shingle, :point, :spout] {
      check_card(tab, place, size)
      expect tab.has_text(css(".truth"), "too far to count")
    }
  }
}
