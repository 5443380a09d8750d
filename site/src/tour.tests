import random
import ./entry { Entry }
import ./rules/announcement { no_way }
import ./rules/route { Route }
import ./test_helpers/meddling { apply_all }
import ./test_helpers/samples { tangle }

fn play_for(edit playing: Tour, edit world: World, ticks: Int) {
  for _ in 0..ticks {
    apply_all(playing.step(world), edit world)
    world.step()
  }
}

fn press_next(edit playing: Tour, edit world: World) {
  apply_all(playing.skip(world.network.now), edit world)
}

// Plays a lesson from its first caption until the next lesson's, and holds it to what they say.
// Returns the highest that it counted.
fn watch_lesson(edit playing: Tour, edit world: World) -> Int {
  (number, began) = (playing.number, world.network.now)
  while playing.phase == :before {
    expect world.network.now - began < 30 * ticks_per_second
    play_for(edit playing, edit world, 1)
  }

  expect world.links().filter(link => world.is_cut(link)) == [playing.lesson().bridge]
  var count = 0, last_ways = Place.all.map(place => world.mind_at(place).route)
  while playing.number == number {
    if playing.lesson().brush == :sequence_numbers { check_longer_ways(world, edit last_ways) }
    count = max(count, world.reading().count)
    if playing.phase == :after { expect world.reading().is_calm() }
    play_for(edit playing, edit world, 1)
  }

  entry = world.logbook.entries.last() else panic("a cut is logged")
  expect entry.remedies == [lessons.all[number].brush].filter_map(brush => brush.remedy)
  expect is_as_promised(number + 1, entry, count)
  count
}

// "Only a newer one can talk a junction into a longer way." `last_ways` has the last way that each
// junction had, which it keeps while it has none.
fn check_longer_ways(world: World, edit last_ways: [Route]) {
  for place in tangle {
    (way, last) = (world.mind_at(place).route, last_ways[place.id()])
    if way.distance == no_way { continue }

    // Ivy can lose its way by Teasel, and then hear of one that went from Teasel round by Burdock.
    if way.distance > 5 { expect (place, way.via) == (:ivy, Place.burdock.id()) }
    if way.distance > last.distance {
      via = way.via else panic("a way goes through a neighbor")
      heard = world.network.junctions[place.id()].wire_from(via)?.heard
      expect heard is some(said)
        and said.distance + 1 == way.distance
        and said.sequence_number > last.sequence_number
    }

    last_ways[place.id()] = way
  }
}

// `count` is the highest that the lesson counted. Lessons 4 and 5 make the same cut, and the second
// has to be the quicker.
fn is_as_promised(lesson: Int, entry: Entry, count: Int) -> Bool {
  match lesson {
    1 => entry.longest_loop == 2 and count == 15
    2 => entry.longest_loop == 0 and count == 5
    3 => entry.longest_loop == 3 and count == 15
    4 => entry.longest_loop > 2 and count == 15 and entry.seconds() > 20
    5 => entry.longest_loop >= 2 and count == 15 and entry.seconds() < 20
    6 => entry.longest_loop >= 2 and count < 15
    7 => entry.longest_loop == 0 and entry.seconds() > 9
    // `check_longer_ways` only lets a 6 through if it's Ivy's, and a newer announcement brought it.
    8 => entry.longest_loop == 0 and count is 5 | 6
    else => panic("there are eight")
  }
}

// The junctions' clocks drift, so each round meets them in a different order.
test "each lesson turns out as its captions say, round after round" {
  set_time_limit(5m)
  var world = World(), playing = Tour()
  for _ in 0..12 {
    counts = lessons.all.map(_ => watch_lesson(edit playing, edit world))
    expect counts[7] == 5
  }
}

test "in the last lesson, a newer announcement can talk Ivy into a way of six" {
  var world = World(), playing = Tour()
  for (seconds, number) in [(43, 3), (48, 7)] {
    play_for(edit playing, edit world, seconds * ticks_per_second)
    while playing.number < number { press_next(edit playing, edit world) }
  }

  expect watch_lesson(edit playing, edit world) == 6
}

test "each lesson turns out as its captions say, wherever in the one before Next was pressed" {
  set_time_limit(5m)
  var world = World(), playing = Tour()
  number = each(0..lessons.all.size)
  for _ in 0..number { press_next(edit playing, edit world) }
  while playing.number == number {
    var (skipped, same_world) = (copy playing, copy world)
    press_next(edit skipped, edit same_world)
    _ = watch_lesson(edit skipped, edit same_world)
    play_for(edit playing, edit world, 3 * ticks_per_second)
  }
}

// A press comes at once, within a second, within ten or within a minute of the one before.
const patiences: List<Int> = [1, 60, 600, 3600]

test "each lesson turns out as its captions say, whenever and however often Next was pressed" (
  seed: u32,
) {
  set_time_limit(5m)
  var world = World(), playing = Tour(), dice = random.new(seed)
  for _ in 0..10 {
    for _ in 0..=dice.below(4) {
      patience = patiences[dice.below(patiences.size)]
      play_for(edit playing, edit world, dice.below(patience))
      press_next(edit playing, edit world)
    }

    _ = watch_lesson(edit playing, edit world)
  }
}

test "skipping in the middle of a count mends the bridge and paints the next island" {
  var world = World(), playing = Tour()
  play_for(edit playing, edit world, 600)
  expect world.is_cut(playing.lesson().bridge)
  press_next(edit playing, edit world)
  expect not world.links().any(link => world.is_cut(link))
  expect Place.all.filter(place => world.mind_at(place).remedies.has(:split_horizon))
    == [:dune, :marram, :shingle, :point]
}

test "split horizon shows no loop and no count, after Next in the middle of the first count" {
  var world = World(), playing = Tour()
  play_for(edit playing, edit world, each(17, 21, 23, 24, 25) * ticks_per_second)
  press_next(edit playing, edit world)
  while playing.phase == :before { play_for(edit playing, edit world, 1) }
  while playing.number == 1 {
    expect world.network.loops().is_empty()
    expect Place.all.all(place => world.mind_at(place).route.distance is 0..=5 | 16)
    play_for(edit playing, edit world, 1)
  }

  expect world.logbook.entries.map(entry => (entry.remedies, entry.longest_loop))[1]
    == ([:split_horizon], 0)
}

test "a second Next shows its caption at once, and keeps the logbook and the parcels" {
  var world = World(), playing = Tour()
  for seconds in [24, 1] {
    play_for(edit playing, edit world, seconds * ticks_per_second)
    post = copy world.traffic.post
    press_next(edit playing, edit world)
    expect world.traffic.post == post
  }

  expect playing.caption(world).starts_with("The Tripod gets split horizon")
  _ = watch_lesson(edit playing, edit world)
  expect world.logbook.entries.map(
    entry => (entry.cause.text(), entry.progress, entry.longest_loop)
  ) == [("Cut Mill–Dune", :interrupted, 2), ("Cut Well–Anvil", :settled, 3)]
}
