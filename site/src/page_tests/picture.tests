// What the GPU draws, read back a pixel at a time.
import shading { Vec2, vec2 }
import test_tabs { css, wait }
import ../chart { Place }
import ../scene/pile { Pile }
import ../scene/pulses
import ../stage { Stage }
import ../test_helpers/driving { drag, look, open_world, paint, point_to, tap, window }
import ../test_helpers/samples { spit, spit_bridge }
import ../test_helpers/viewing { Color, color_on, count_across, run_frames, twin_world }
import ../traffic

with test_tabs

test "the ground is gold at the lighthouse, green two hops away and blue at five" {
  set_time_limit(12m)
  tab = open_world()
  (near, middling, far) = (
    color_on(tab, Place.harbor.at() + vec2(-3, -3)),
    color_on(tab, Place.dune.at() + vec2(0, -3)),
    color_on(tab, Place.point.at() + vec2(-3, -1)),
  )
  expect near.r > near.g > near.b
  expect middling.g > middling.r + 20 and middling.g > middling.b + 20
  expect far.b > far.g + 20 and far.g > far.r + 20

  expect color_on(tab, Place.harbor.at() + vec2(0, -2.9)).r > 190

  sea = color_on(tab, vec2(15, 80))
  expect sea.brightness() < 45 and sea.b > sea.r
}

test "junctions show their numbers, and links join them" {
  set_time_limit(12m)

  // In a lower window, the strokes of a 0 can slip between the points that are looked at.
  size = vec2(1100, 746)
  tab = open_world(size)

  // A 1 has ink in its very middle, and a 0 has none. The lighthouse's face is bright.
  expect color_on(tab, Place.mill.at(), size).brightness() > 180
  expect color_on(tab, Place.mill.at() + vec2(1.3, 0), size).brightness() < 40
  expect color_on(tab, Place.harbor.at(), size).r > 200
  expect count_across(tab, Place.harbor.at(), 1.2, color => color.brightness() < 80, size) >= 4

  // No route uses this link, so only its cable is there.
  idle = Place.kettle.at().mix(Place.ladle.at(), 0.5)
  expect count_across(tab, idle, 0.6, color => color.r > 80, size) >= 1
  expect count_across(tab, idle + vec2(-2, 0), 0.6, color => color.r > 80, size) == 0
}

fn is_ink(color: Color) -> Bool { color.brightness() > 140 }
fn is_mist(color: Color) -> Bool { color.r > 45 and color.g > color.r }

test "beyond a cut, the ground reddens as the count goes up, and then turns gray" {
  set_time_limit(12m)
  tab = open_world()
  tap(tab, spit_bridge.middle())
  (marram, offshore) = (Place.marram.at(), vec2(33, 9.5))
  ground = marram + vec2(0, -3.4)

  // A number with one digit is narrower than one with two, and the sign for infinity is lower.
  expect count_across(tab, marram + vec2(-1, 0), 0.12, is_ink) == 0
  expect count_across(tab, marram + vec2(0, -0.7), 0.9, is_ink) > 0
  expect count_across(tab, offshore, 14, is_mist) == 0

  wait(19s)
  look(tab)
  (cross, counting) = (color_on(tab, spit_bridge.middle()), color_on(tab, ground))
  expect cross.r > 200 and cross.r > cross.b + 60
  expect counting.r > counting.g + 30
  expect count_across(tab, marram + vec2(-0.8, 0), 0.25, is_ink) > 0

  wait(12s)
  look(tab)
  given_up = color_on(tab, ground)
  expect given_up.r < given_up.b < given_up.r + 40 and given_up.r < given_up.g
  expect count_across(tab, marram + vec2(0, -0.7), 0.9, is_ink) == 0
  expect count_across(tab, marram, 0.9, is_ink) > 0
  expect count_across(tab, offshore, 14, is_mist) > 0
}

test "arrowheads point from each junction toward the neighbor that it believes" {
  set_time_limit(12m)
  (tab, twin) = (open_world(), twin_world())
  tip = 4.2 * (shading.fract(twin.seconds() * 0.6 + 0.5) + 1)
  var forward = 0
  for id, next in twin.network.directions() {
    lane = twin.lanes.arc(id, next else continue)
    heading = (lane.to - lane.from).normalize_or_zero()
    beside_tip = lane.from + heading * tip + heading.perpendicular() * 0.48
    (behind, ahead) =
      (color_on(tab, beside_tip - heading * 0.53), color_on(tab, beside_tip + heading * 0.53))
    if behind.r > ahead.r + 25 { forward += 1 }
  }

  // Of the 35 arrowheads, some are under a passing parcel or pulse.
  expect forward >= 25
}

test "a loop is a bright circle, which is there only while two junctions point at each other" {
  set_time_limit(12m)
  tab = open_world()
  (dune, marram) = (Place.dune.at(), Place.marram.at())
  (middle, outward) = (dune.mix(marram, 0.5), (marram - dune).perpendicular() * 0.36)
  sides = [middle + outward, middle - outward]
  expect sides.all(side => color_on(tab, side).r < 150)

  // The direction that leads into the loop turns from white to pink.
  feeder = marram.mix(Place.shingle.at(), 0.5)
  expect count_across(tab, feeder, 2, color => color.g > 150 and (color.r - color.g).abs() < 15) > 4

  tap(tab, spit_bridge.middle())
  wait(700ms)
  look(tab)
  expect sides.all(side => color_on(tab, side).r > 240)
  expect count_across(tab, feeder, 2, color => color.r > 180 and color.r > color.g + 40) > 4

  tap(tab, spit_bridge.middle())
  wait(12s)
  look(tab)
  expect sides.all(side => color_on(tab, side).r < 150)
}

fn is_clear_of_junctions(at: Vec2) -> Bool {
  Place.all.all(place => (place.at() - at).length() > 3.5)
}

test "each announcement is a blue spark on its link, and news is a bead with a number" {
  set_time_limit(12m)
  (tab, stage) = (open_world(), Stage(window))
  var twin = twin_world()
  places = pulses.in_flight(twin.network, stage).map(pulse => stage.unplace(pulse.at))
  visible = places.filter(at => is_clear_of_junctions(at))
  expect visible.size > 8
  for at in visible { expect color_on(tab, at).b > 230 }

  tap(tab, spit_bridge.middle())
  twin.apply(:cut(spit_bridge))
  loop {
    run_frames(edit twin, 1)
    news = pulses.in_flight(twin.network, stage).first_where(pulse => pulse.is_news)
    if news is some(bead) and is_clear_of_junctions(stage.unplace(bead.at)) {
      look(tab)
      at = stage.unplace(bead.at)
      expect count_across(tab, at, 1.1, color => color.b > 240 and color.r < 130) >= 3
      expect count_across(tab, at + vec2(0, 0.3), 0.6, color => color.b < 170) >= 3
      break
    }

    wait(100ms)
  }
}

test "each parcel is a bright amber crate, wherever the rules have it" {
  set_time_limit(12m)
  tab = open_world()
  var twin = twin_world()
  tap(tab, spit_bridge.middle())
  twin.apply(:cut(spit_bridge))
  wait(5s)
  look(tab)
  run_frames(edit twin, 51)

  places =
    twin.traffic.post.parcels.map(moving => traffic.position(moving, twin.lanes, twin.seconds()))

  // Where two crates overlap, one's dark edge may lie across the other's middle.
  apart = places.filter(at => places.count(other => (other - at).length() < 1.3) == 1)
  visible = apart.filter(at => is_clear_of_junctions(at))
  expect visible.size >= 8
  for at in visible {
    crate = color_on(tab, at)
    expect crate.r > 240 and crate.g > 150 and crate.b < crate.g
  }

  var lit_tails = 0
  for moving in twin.traffic.post.parcels {
    lane = twin.lanes.arc(moving.from, moving.to)
    behind = color_on(tab, lane.point(traffic.share_of_leg(moving) - 1.5 / lane.length()))
    if lane.bow == 0 and behind.r > 215 and behind.r > behind.b + 30 { lit_tails += 1 }
  }

  expect lit_tails >= 5
}

test "the pile has a crate for each parcel that has landed, and no more" {
  set_time_limit(12m)
  (tab, stage) = (open_world(), Stage(window))
  var twin = twin_world()
  tap(tab, spit_bridge.middle())
  twin.apply(:cut(spit_bridge))
  wait(18s)
  look(tab)
  run_frames(edit twin, 181)

  (landed, flying) = (twin.traffic.landed(), twin.traffic.falls.size)
  expect landed > 3 and flying > 0
  heap = Pile(stage, landed)
  for number in 0..landed + 4 {
    spot = color_on(tab, stage.unplace(heap.center_of(number)) + vec2(0.4, -0.4))
    expect (spot.r > spot.b + 60) == (number < landed)
  }

  post = twin.traffic.post
  expect tab.texts(css(".pile")) == ["{landed} in the pile"]
  expect tab.texts(css(".account dt")) == ["sent", "delivered", "traveling", "dropped"]
  expect tab.texts(css(".account dd"))
    == ["{post.sent}", "{post.delivered}", "{post.parcels.size}", "{landed + flying}"]

  for crate in pile.in_the_air(twin, stage) {
    expect color_on(tab, stage.unplace(crate.at)).r > 200
  }
}

test "a painted junction wears the remedy's ring and gate, and no loop forms there" {
  set_time_limit(12m)
  tab = open_world()
  paint(tab, "Split horizon", spit)
  expect tab.has_text(css(".hint"), "never repeat a route")
  wait(8s)
  point_to(tab, vec2(20, 80))
  look(tab)

  (dune, marram) = (Place.dune.at(), Place.marram.at())
  (ring, gate) = (marram + vec2(0, -2.5), marram + (dune - marram).normalize_or_zero() * 3.85)
  for at in [ring, gate, vec2(29, 80)] { expect color_on(tab, at).g > color_on(tab, at).r + 50 }
  expect color_on(tab, ring).g > 220 and color_on(tab, gate).g > 220
  expect color_on(tab, Place.kettle.at() + vec2(0, -2.5)).g < 150

  tab.click("Cut")
  tap(tab, spit_bridge.middle())
  wait(700ms)
  look(tab)
  expect color_on(tab, dune.mix(marram, 0.5) + (marram - dune).perpendicular() * 0.36).r < 150
}

test "a hold-down is a ring that drains away from the bottom" {
  set_time_limit(12m)
  tab = open_world()
  paint(tab, "Hold-down", [:point])
  tab.click("Cut")
  tap(tab, Place.point.at().mix(Place.shingle.at(), 0.5))
  wait(6s)
  look(tab)
  (shoulder, bottom) = (
    color_on(tab, Place.point.at() + vec2(-2.44, -2.44)),
    color_on(tab, Place.point.at() + vec2(0, 3.45)),
  )
  expect shoulder.r > 230 and shoulder.b < 120 and bottom.r < 150
}

test "a new link appears with a ripple, and the lighthouse's glow goes where it's moved" {
  set_time_limit(12m)
  tab = open_world()
  (from, to) = (Place.nettle.at(), Place.cairn.at())
  middle = from.mix(to, 0.5)
  expect color_on(tab, middle).brightness() < 60

  tab.click("Build")
  drag(tab, [from, to])
  tab.click("Lighthouse")
  tap(tab, Place.point.at())
  look(tab)
  expect count_across(tab, middle, 0.5, color => color.r > 110) > 0
  expect color_on(tab, middle + vec2(4.9, 0)).brightness() > 140
  expect color_on(tab, middle + vec2(9, 0)).brightness() < 100

  wait(1s)
  look(tab)
  expect color_on(tab, Place.point.at() + vec2(0, -2.9)).r > 170
  expect color_on(tab, Place.harbor.at() + vec2(1.5, 0)).r < 100
}
