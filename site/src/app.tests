import shading { Vec2 }
import test_tabs { BoundingBox, BrowserTab, becomes_true, css, open_tab, wait }
import ./chart { Link, Place }
import ./stage { Stage }
import ./test_helpers/driving {
  drag, look, open_fresh_chart, open_world, paint, point_to, put_finger, resize, slide_finger,
  swipe, tap, window,
}
import ./test_helpers/reading_back { card_of }
import ./test_helpers/samples { spit_bridge, tangle_bridge }
import ./test_helpers/viewing {
  Color, color_on, disc_of, is_inside, marked_places, run_frames, twin_world,
}
import ./world { World }

with test_tabs

fn sent_shown(tab: BrowserTab) -> Int? { tab.texts(css(".sent dd"))[0].to_int() }

test "the clock can be paused, sped up, slowed down and started over" {
  set_time_limit(12m)
  tab = open_world()
  var twin = twin_world()
  tab.click("Explore")
  tab.click("Pause")
  wait(2s)
  expect sent_shown(tab) == twin.traffic.post.sent

  for (button, frames) in [("3×", 60), ("½×", 10)] {
    tab.click(button)
    wait(2s)
    run_frames(edit twin, frames)
    expect sent_shown(tab) == twin.traffic.post.sent
  }

  tab.click("Start over")
  expect sent_shown(tab) == World().traffic.post.sent
}

test "the page says what a cut is doing, and the logbook says what it cost" {
  set_time_limit(12m)
  tab = open_world()
  var twin = twin_world()
  expect tab.is_visible("Every junction believes the truth.")
  tab.click("Logbook")
  expect tab.is_visible("Cut a link, and what it costs is written here.")
  tab.click("Close")

  tap(tab, spit_bridge.middle())
  twin.apply(:cut(spit_bridge))
  wait(100ms)
  expect tab.is_visible("1 loop. 4 routes lean on nothing, and the count has reached 5.")

  tab.click("3×")
  wait(12s)
  run_frames(edit twin, 361)
  dune_line = tab.attribute(css(".staircase:nth-of-type({Place.dune.id() + 2})"), "d") else ""
  expect dune_line.starts_with("M0 2H") and dune_line.ends_with("V16H120")

  tab.click("Logbook")
  (seconds, dropped) = (twin.logbook.entries[0].seconds(), twin.traffic.post.dropped)
  expect tab.texts(css("td"))
    == ["Cut Mill–Dune", "None", "{seconds}", "2", "{dropped}", "Try again"]
}

test "the summary tells of a loop as soon as it's made or broken, though no tick has passed" {
  set_time_limit(12m)
  tab = open_world()
  tap(tab, spit_bridge.middle())
  expect tab.has_text(css(".summary"), "1 loop.")
  tap(tab, Link { a: :dune, b: :marram }.middle())
  tap(tab, Link { a: :marram, b: :shingle }.middle())
  tap(tab, Link { a: :shingle, b: :point }.middle())
  expect tab.is_visible("Every junction believes the truth.")
}

fn cut_with_four_remedies(tab: BrowserTab) {
  for brush in ["Poison reverse", "Triggered", "Hold-down", "Sequence"] {
    paint(tab, brush, [:gorse])
  }

  tab.click("Cut")
  tap(tab, tangle_bridge.middle())
}

test "the logbook shows four remedies in full" {
  set_time_limit(12m)
  tab = open_world()
  cut_with_four_remedies(tab)
  wait(30s)
  tab.click("Logbook")
  for size in [vec2(1100, 700), vec2(390, 800)] {
    resize(tab, size)
    expect tab.texts(css("td"))[1] == "Poison reverse, Triggered, Hold-down, Sequence"
    expect not tab.overflows_horizontally(css("td"))
  }
}

test "no cause or remedy in a full logbook is cut off, in a window of any width" {
  set_time_limit(12m)
  tab = open_world()

  // These moves have the longest causes, and the cut has all five remedies.
  tab.click("Lighthouse")
  for _ in 0..24 {
    for place in [Place.burdock, :bramble] { tap(tab, place.at()) }
  }

  tap(tab, Place.harbor.at())
  paint(tab, "Split horizon", [:ivy])
  cut_with_four_remedies(tab)
  wait(100ms)
  tab.click("Pause")
  tab.click("Logbook")
  for width in [320, 390, 560, 640, 700, 768, 769, 820, 900, 1000, 1100, 1920] {
    resize(tab, vec2(F32(width), 700))
    expect tab.texts(css("td"))[1]
      == "Split horizon, Poison reverse, Triggered, Hold-down, Sequence"
    expect tab.texts(css("td:nth-child(1)"))[..3] == [
      "Cut Market–Bramble (not settled yet)",
      "Moved the lighthouse to Harbor (began in earlier trouble) (interrupted)",
      "Moved the lighthouse to Bramble (began in earlier trouble) (interrupted)",
    ]
    expect not tab.overflows_horizontally(css("td"))

    frame = tab.bounding_box(css("dialog"))
    cells = tab.bounding_boxes(css("td:nth-child(-n + 2)"))
    expect cells.size == 100
    expect tab.count(css("td button")) == 50 and not tab.overflows_horizontally(css("dialog"))
    for cell in tab.bounding_boxes(css("td, td button")) {
      expect frame.x <= cell.x <= frame.x + frame.width - cell.width
    }

    // A narrower window has cards, with the headings beside the figures.
    if width > 768 {
      expect not tab.overflows_horizontally(css("th:nth-child(-n + 5) *"))
      expect tab.texts(css("th:nth-child(-n + 5)"))
        == ["What happened", "Remedies", "Seconds to settle", "Longest loop", "Parcels dropped"]
    }
  }
}

test "the tour plays by itself until the viewer touches the chart" {
  set_time_limit(12m)
  tab = open_world()
  expect tab.is_visible("Tour, 1 of 8") and tab.has_text(css(".caption"), "Watch the bridge")
  wait(5500ms)
  expect tab.has_text(css(".caption"), "The bridge is gone")
    and tab.has_text(css(".summary"), "1 loop.")

  tab.click("Next")
  expect tab.is_visible("Tour, 2 of 8") and tab.has_text(css(".caption"), "split horizon")
  tap(tab, vec2(10, 10))
  expect not tab.has_text(css(".story"), "Tour, ")
  tab.click("Take the tour")
  expect tab.is_visible("Tour, 1 of 8")
}

test "after Next at 24 seconds, split horizon shows no loop, and the logbook agrees" {
  set_time_limit(12m)
  tab = open_world()
  wait(23800ms)
  tab.press("n")
  expect tab.has_text(css(".caption"), "Here's a remedy")
  expect becomes_true(30s, () => tab.has_text(css(".caption"), "no echo to believe"))
  while tab.is_visible("Tour, 2 of 8") {
    expect not tab.has_text(css(".summary"), "the count has reached")
    wait(200ms)
  }

  tab.click("Logbook")
  expect tab.texts(css("td:nth-child(1)")) == ["Cut Mill–Dune", "Cut Mill–Dune (interrupted)"]
  expect tab.texts(css("td:nth-child(2)")) == ["Split horizon", "None"]
  expect tab.texts(css("td:nth-child(4)")) == ["0", "2"]
}

test "resting on a junction shows what it has heard, and the truth if it's wrong" {
  set_time_limit(12m)
  tab = open_world()
  card = card_of(tab, :dune)
  expect card.title == "Dune" and card.sentences == ["It believes it's 2 hops away, by Mill."]
  expect card.claims == ["Mill says 1", "Marram says 3"]

  tap(tab, spit_bridge.middle())
  expect tab.count(css(".inspector")) == 0
  point_to(tab, Place.dune.at())
  expect tab.texts(css(".believed")) == ["Marram says 3"]
  expect tab.texts(css(".truth")) == ["In truth, there's no way."]
}

test "Teasel's card hides none of its neighbors, which are named for as long as it's open" {
  set_time_limit(12m)
  tab = open_world()
  point_to(tab, Place.teasel.at())
  card = tab.bounding_box(css(".inspector"))
  for place in [Place.teasel, :briar, :ivy, :gorse, :holly, :burdock] {
    expect not card.overlaps(disc_of(place, Stage(window)))
  }

  expect tab.texts(css(".neighbor")) == ["Briar", "Ivy", "Gorse", "Holly", "Burdock"]
  expect tab.texts(css(".neighbor.relied-on")) == ["Gorse"]
  point_to(tab, vec2(15, 80))
  expect tab.count(css(".neighbor")) == 0
}

// How far apart two boxes are, in pixels.
fn gap_between(a: BoundingBox, b: BoundingBox) -> F64 {
  across = max(max(a.x - b.x - b.width, b.x - a.x - a.width), 0.0)
  down = max(max(a.y - b.y - b.height, b.y - a.y - a.height), 0.0)
  (across * across + down * down).sqrt()
}

fn is_card_whole(tab: BrowserTab, size: Vec2) -> Bool {
  (card, list) = (tab.bounding_box(css(".inspector")), tab.bounding_box(css(".inspector ul")))
  is_inside(card, size) and list.y + list.height < card.y + card.height
}

fn check_card(tab: BrowserTab, place: Place, size: Vec2) {
  stage = Stage(size)
  point_to(tab, place.at(), size)
  card = tab.bounding_box(css(".inspector"))
  expect is_card_whole(tab, size) and not card.overlaps(disc_of(place, stage))
  expect marked_places(tab, size) == [place]
    and not card.overlaps(tab.bounding_box(css(".inspected")))

  neighbors = Place.all.filter(other => {
    chart.links.has(Link { a: place, b: other }) or chart.links.has(Link { a: other, b: place })
  })

  for neighbor in neighbors { expect not card.overlaps(disc_of(neighbor, stage)) }

  (titles, names) = (tab.texts(css(".neighbor")), tab.bounding_boxes(css(".neighbor")))
  expect titles.sorted() == neighbors.map(neighbor => Text(neighbor.title)).sorted()
  for order, name in names {
    expect is_inside(name, size) and not card.overlaps(name)
    own = neighbors.first_where(neighbor => neighbor.title == titles[order])
      else panic("it's listed")
    expect 0.0 < gap_between(name, disc_of(own, stage)) < 20.0

    // On a phone, the junctions are about as far apart as a name is long.
    if size.x < window.x { continue }
    expect names.count(other => other.overlaps(name)) == 1
    expect Place.all.min_by(other => gap_between(name, disc_of(other, stage))) == own
  }
}

const card_windows = [
  window,
  vec2(1920, 700),
  vec2(1920, 1080),
  vec2(1100, 1100),
  vec2(800, 390),
  vec2(390, 800),
]

test "every card leaves its junction and neighbors in sight, each beside its own name" {
  set_time_limit(12m)
  tab = open_world()
  tab.click("Pause")

  // Nearly every junction is now wrong, which adds a line to its card.
  tab.click("Lighthouse")
  tap(tab, Place.point.at())
  for size in card_windows {
    resize(tab, size)
    for place in Place.all { check_card(tab, place, size) }
  }
}

test "a card that grows while it's open still covers no neighbor" {
  set_time_limit(12m)
  tab = open_world()
  tab.click("Lighthouse")
  tap(tab, Place.teasel.at())
  point_to(tab, Place.teasel.at())
  before = tab.bounding_box(css(".inspector"))
  tab.focus("Start over")
  tab.press("enter")
  wait(100ms)
  expect tab.bounding_box(css(".inspector")).width > before.width + 50.0
  check_card(tab, :teasel, window)
}

test "links that were built are named too, and leave the card whole in a small window" {
  set_time_limit(12m)
  tab = open_world()
  tab.click("Build")
  for place in [Place.kettle, :nettle, :chapel, :pearl, :heath] {
    drag(tab, [Place.harbor.at(), place.at()])
  }

  tab.click("Lighthouse")
  tap(tab, Place.tarn.at())
  for size in [window, vec2(700, 600), vec2(390, 800)] {
    resize(tab, size)
    point_to(tab, Place.harbor.at(), size)
    expect tab.texts(css(".neighbor"))
      == ["Mill", "Market", "Orchard", "Kettle", "Nettle", "Chapel", "Pearl", "Heath"]
    expect is_card_whole(tab, size)
  }
}

// Only a junction that shows 0 has a gold face.
fn gold_places(tab: BrowserTab) -> List<Place> {
  Place.all.filter(place => color_on(tab, place.at() + vec2(1.4, 0)).r > 200)
}

test "a lighthouse that's moved while paused is noticed by its two places, and nobody else" {
  set_time_limit(12m)
  tab = open_world()
  tab.click("Pause")
  tab.click("Lighthouse")
  tap(tab, Place.tarn.at())
  wait(2s)
  look(tab)
  expect gold_places(tab) == [:tarn]
  expect card_of(tab, :tarn).sentences == ["It has the lighthouse."]
  expect card_of(tab, :harbor).sentences
    == ["It believes it's 2 hops away, by Mill.", "In truth, it's 5 hops away."]
  expect card_of(tab, :cairn).belief() == "It believes it's 4 hops away, by Ferry."
  expect tab.texts(css(".summary"))[0].starts_with("1 loop.")
}

test "a lighthouse that leaves a hold-down while paused starts it, and can come straight back" {
  set_time_limit(12m)
  tab = open_world()
  tab.click("Pause")
  paint(tab, "Hold-down", [:harbor])
  tab.click("Lighthouse")
  tap(tab, Place.tarn.at())
  wait(100ms)
  expect card_of(tab, :harbor).belief() == "It's holding down, and believes nobody."
  expect tab.has_text(css(".summary"), "No loop just now")

  tap(tab, Place.harbor.at())
  look(tab)
  expect gold_places(tab) == [:harbor]
  expect card_of(tab, :harbor).sentences == ["It has the lighthouse."]
  expect card_of(tab, :tarn).sentences == ["It believes it's 5 hops away, by Cairn."]
}

fn is_hold_down_orange(color: Color) -> Bool { color.r > 230 and color.b < 120 }

test "getting the lighthouse ends a hold-down, which stays painted and acts afresh when it leaves" {
  set_time_limit(12m)
  tab = open_fresh_chart()
  paint(tab, "Hold-down", [:harbor])
  tab.click("Lighthouse")
  for place in [Place.tarn, :harbor] { tap(tab, place.at()) }
  expect card_of(tab, :harbor).sentences == ["It has the lighthouse."]
  expect card_of(tab, :harbor).claims == ["Mill says 1", "Market says 1", "Orchard says 1"]

  (mark, ring) = (Place.harbor.at() + vec2(0, 2.5), Place.harbor.at() + vec2(-2.44, -2.44))
  wait(1s)
  look(tab)
  expect gold_places(tab) == [:harbor]
  expect is_hold_down_orange(color_on(tab, mark)) and not is_hold_down_orange(color_on(tab, ring))

  tab.click("Play")
  wait(5s)
  tap(tab, Place.tarn.at())
  wait(1s)
  look(tab)
  expect is_hold_down_orange(color_on(tab, ring))
  wait(7800ms)
  expect card_of(tab, :harbor).belief() == "It's holding down, and believes nobody."
  wait(100ms)
  expect card_of(tab, :harbor).belief().starts_with("It believes it's")
}

test "the 0 moves with the lighthouse in the very next frame, though no tick has passed" {
  set_time_limit(12m)
  tab = open_world()
  tab.click("½×")
  tab.click("Lighthouse")
  tab.set_frame_rate(250)
  wait(100ms)
  tab.set_gpu_drawing(true)
  for place in [Place.tarn, Place.point] {
    tap(tab, place.at())
    wait(4ms)
    expect gold_places(tab) == [place]
  }
}

test "the keys choose a tool and pause, and the help explains the picture" {
  set_time_limit(12m)
  tab = open_world()
  tab.press("8")
  expect tab.has_text(css(".hint"), "Hold-down.")
    and tab.attribute("Hold-down", "aria-pressed") == "true"
  tab.press("p")
  expect tab.is_visible("Play")
  tab.press("n")
  expect tab.is_visible("Tour, 2 of 8")
  tab.click("Help")
  expect tab.has_text(css("dialog"), "are loops in those arrows")
  for words in ["The timeline has", "Changing the past makes", "Try again in", "Step forward"] {
    expect tab.has_text(css("dialog"), words)
  }
}

test "each dialog opens at its heading, in any window, however long it is" {
  set_time_limit(12m)
  tab = open_world()
  tab.click("Lighthouse")
  for place in Place.all[..20] { tap(tab, place.at()) }
  for size in [window, vec2(1920, 1080), vec2(800, 390), vec2(320, 570)] {
    resize(tab, size)
    for button in ["Help", "Logbook"] {
      tab.click(button)
      wait(200ms)
      (frame, heading) = (tab.bounding_box(css("dialog")), tab.bounding_box(css("dialog h2")))
      expect is_inside(heading, size) and heading.y >= frame.y
      tab.press("escape")
      wait(300ms)
    }
  }
}

// These leave one way to the Spit and the Tripod, which goes round by the Long Way and the Atoll.
fn cut_all_but_the_longest_way(tab: BrowserTab) {
  for link in [
    Link { a: :harbor, b: :mill },
    Link { a: :mill, b: :chapel },
    Link { a: :forge, b: :orchard },
    Link { a: :harbor, b: :orchard },
    Link { a: :conch, b: :coral },
  ] {
    tap(tab, link.middle())
  }
}

test "a way of sixteen hops or more is too far to count, and only a missing one is no way" {
  set_time_limit(48m)
  tab = open_fresh_chart()
  cut_all_but_the_longest_way(tab)
  expect card_of(tab, :point).sentences == [
    "It believes it's 5 hops away, by Shingle.",
    "In truth, it's 18 hops away, too far to count.",
  ]

  tab.click("3×")
  wait(40s)
  expect tab.texts(css(".summary:not(.troubled)"))
    == ["4 junctions are too far to count, and the rest believe the truth."]
  for (place, hops) in [(Place.marram, 16), (:spout, 16), (:shingle, 17), (:point, 18)] {
    expect card_of(tab, place).sentences
      == ["It knows of no way.", "In truth, it's {hops} hops away, too far to count."]
  }

  expect card_of(tab, :dune).sentences == ["It believes it's 15 hops away, by Mill."]
  tab.click("Logbook")
  expect tab.texts(css("td:is(:nth-child(1), :nth-child(3))")) == ["Cut 5 links", "37"]
  tab.click("Close")

  tap(tab, spit_bridge.middle())
  wait(20s)
  expect tab.is_visible("1 junction is too far to count, and the rest believe the truth.")
  expect card_of(tab, :point).sentences == ["It knows of no way."]
}

test "a card that says too far, which is its longest line, still covers no neighbor" {
  set_time_limit(12m)
  tab = open_fresh_chart()
  cut_all_but_the_longest_way(tab)
  for size in card_windows {
    resize(tab, size)
    for place in [Place.marram, :shingle, :point, :spout] {
      check_card(tab, place, size)
      expect tab.has_text(css(".truth"), "too far to count")
    }
  }
}

test "a second finger cuts nothing, though the first can" {
  set_time_limit(12m)
  tab = open_world()
  (above, below) = (spit_bridge.middle() - vec2(0, 6), spit_bridge.middle() + vec2(0, 6))
  (first, second) = (Stage(window).to_window(above), Stage(window).to_window(below))
  put_finger(tab, first)
  put_finger(tab, second, finger: 2)
  slide_finger(tab, second + vec2(20, 0), finger: 2)
  slide_finger(tab, first + vec2(20, 0))
  tab.finger_up(finger: 2)
  wait(100ms)
  expect tab.is_visible("Every junction believes the truth.")

  slide_finger(tab, second)
  wait(100ms)
  expect tab.has_text(css(".summary"), "1 loop.")
}

// Puts a finger on a link, and lifts it a few pixels from there.
fn shaky_tap(tab: BrowserTab, link: Link, slip: Vec2, size: Vec2) {
  down = Stage(size).to_window(link.middle())
  swipe(tab, down, down + slip)
}

fn is_spit_cut_off(tab: BrowserTab, size: Vec2) -> Bool {
  card_of(tab, :dune, size).claims[0] == "Mill is cut off"
}

test "in any window, a finger that slips by a few pixels taps, and one that goes farther slashes" {
  set_time_limit(12m)
  tab = open_world()
  tab.click("Pause")
  for size in [vec2(390, 800), vec2(320, 570), vec2(667, 330), window, vec2(1920, 1080)] {
    resize(tab, size)
    for slip in [vec2(0, 4), vec2(-7, 0), vec2(5, -5)] {
      shaky_tap(tab, spit_bridge, slip, size)
      expect is_spit_cut_off(tab, size)

      // A slash never mends.
      shaky_tap(tab, spit_bridge, slip.normalize_or_zero() * 12, size)
      expect is_spit_cut_off(tab, size)
      shaky_tap(tab, spit_bridge, slip, size)
      expect not is_spit_cut_off(tab, size)
    }
  }
}

test "a tall window turns the chart, and the picture comes back after the GPU is lost" {
  set_time_limit(12m)
  phone = vec2(390, 846)
  tab = open_world(phone)
  tab.lose_gpu(missing_for: 1s)
  wait(2100ms)
  look(tab)
  far = color_on(tab, Place.point.at() + vec2(-4, -1), phone)
  expect far.b > 80 and far.b > far.g + 20
}

test "a window that's resized is drawn afresh, and its controls stay inside it" {
  set_time_limit(12m)
  tab = open_world()
  for size in [vec2(360, 740), vec2(800, 390), vec2(1024, 1300)] {
    resize(tab, size)
    look(tab)
    expect color_on(tab, vec2(15, 80), size).brightness() < 45
    expect color_on(tab, Place.mill.at(), size).brightness() > 140
    for part in [".tools", ".controls", ".account", ".story", ".timeline"] {
      box = tab.bounding_box(css(part))
      expect box.x >= 0.0 and box.x + box.width <= F64(size.x) and box.y + box.height <= F64(size.y)
    }
  }
}

// Each further digit and its share of a comma widen a figure by no more than this many pixels.
const digit_width = 11.0

test "in any window, the account and the controls stay in sight and off the chart as figures grow" {
  set_time_limit(12m)
  tab = open_world(vec2(360, 740))
  tab.click("3×")
  wait(45s)
  tab.click("Pause")
  expect tab.texts(css(".delivered dd"))[0].starts_with("1,")
  for size in [
    vec2(360, 740), vec2(320, 570), vec2(390, 800), vec2(480, 800), vec2(520, 800), vec2(560, 800),
    vec2(900, 1200), vec2(667, 330), vec2(700, 600), vec2(1001, 520), vec2(1100, 700),
  ] {
    resize(tab, size)
    panels =
      [".account", ".controls", ".tools", ".timeline"].map(part => tab.bounding_box(css(part)))
    for panel in panels {
      expect is_inside(panel, size) and panels.count(other => other.overlaps(panel)) == 1
      expect not panel.overlaps(tab.bounding_box(css(".pile")))
      expect not Place.all.any(place => panel.overlaps(disc_of(place, Stage(size))))
    }

    // After a few hours, three of the figures have two more digits each.
    expect tab.bounding_box(css(".account")).width + 6.0 * digit_width
      <= room_for_account(tab, size)
  }
}

fn room_for_account(tab: BrowserTab, size: Vec2) -> F64 {
  (account, controls) = (tab.bounding_box(css(".account")), tab.bounding_box(css(".controls")))
  is_beside = account.y < controls.y + controls.height and controls.y < account.y + account.height
  F64(size.x) - (if is_beside { controls.width } else { 0.0 })
}

test "a browser with no GPU is told so" {
  set_time_limit(12m)
  tab = open_tab("/")
  expect tab.is_visible("This page needs WebGPU.")
}
