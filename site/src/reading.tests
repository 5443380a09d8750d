import random
import ./chart { Link, Place }
import ./test_helpers/meddling { meddle }
import ./test_helpers/samples { spit_bridge }
import ./test_models/long_ways { slow_distances, thinned_world }
import ./world { World }

test "the summary follows a cut from its loop to the truth, and a mend until the news has spread" {
  var world = World()
  expect of(world.network).summary() == "Every junction believes the truth."

  world.apply(:cut(spit_bridge))
  expect of(world.network).summary()
    == "1 loop. 4 routes lean on nothing, and the count has reached 5."
  for _ in 0..1800 { world.step() }
  expect of(world.network).summary() == "Every junction believes the truth."

  world.apply(:mend(spit_bridge))
  expect of(world.network).summary() == "4 junctions have the wrong distance."
}

test "routes can lean on nothing without a loop" {
  var world = World()
  world.apply(:paint(:dune, :hold_down))
  world.apply(:cut(spit_bridge))
  expect of(world.network).summary() == "No loop just now, but 3 routes lean on nothing."
}

test "a loop has a count, even while its junctions' distances happen to be the true ones" {
  var world = World()
  for place in [Place.cairn, :ferry] { world.apply(:cut(Link { a: place, b: :scree })) }
  expect (world.mind_at(:scree).route.distance, world.mind_at(:heath).route.distance) == (6, 5)
  expect of(world.network).summary()
    == "1 loop. 2 routes lean on nothing, and the count has reached 6."
}

test "a junction that's ignoring the true distance isn't said not to have heard it" {
  var world = World()
  world.apply(:paint(:chapel, :hold_down))
  world.apply(:cut(Link { a: :mill, b: :chapel }))
  world.apply(:cut(Link { a: :chapel, b: :market }))
  world.apply(:mend(Link { a: :mill, b: :chapel }))
  for _ in 0..300 { world.step() }
  expect world.network.junctions[Place.chapel.id()].wire_from(Place.mill.id())?.heard?.distance == 1
  expect of(world.network).summary() == "1 junction has the wrong distance."
}

// "A pink one leans on nothing: following it never reaches the lighthouse."
fn has_pink_arrow(world: World, place: Place) -> Bool {
  var next = world.mind_at(place).route.via else return false
  for _ in Place.all {
    next = world.network.junctions[next].mind.route.via else break
  }

  next != world.network.destination
}

// The line says what a viewer would find by counting the loops and reading the numbers on the
// chart.
fn check_summary(world: World) {
  line = of(world.network).summary()
  leaning = Place.all.filter(place => has_pink_arrow(world, place))
  loops = world.network.loops().size
  if loops > 0 {
    highest = leaning.map(place => Int(world.mind_at(place).route.distance)).max()
    expect line.starts_with("{loops} loop") and line.contains(". {leaning.size} routes lean")
    expect highest is some(count) and line.ends_with("the count has reached {count}.")
  } else if not leaning.is_empty() {
    expect line.starts_with("No loop just now, but {leaning.size} route")
  } else {
    truth = slow_distances(world)
    wrong = Place.all.count(place => {
      world.mind_at(place).route.distance != min(truth[place.id()] else 16, 16)
    })

    too_far = truth.count(distance => distance is some(hops) and hops >= 16)
    expect line == match (wrong, too_far) {
      (0, 0) => "Every junction believes the truth."
      (0, 1) => "1 junction is too far to count, and the rest believe the truth."
      (0, _) => "{too_far} junctions are too far to count, and the rest believe the truth."
      (1, _) => "1 junction has the wrong distance."
      else => "{wrong} junctions have the wrong distance."
    }
  }
}

test "whatever is done to the chart, the summary says what it shows" (seed: u32) {
  set_time_limit(3m)
  var world = World(), dice = random.new(seed)
  for _ in 0..12 {
    meddle(edit world, edit dice)
    for _ in 0..dice.below(150) {
      world.step()
      check_summary(world)
    }
  }
}

test "however long the ways are, the summary says what the chart shows" (seed: u32) {
  set_time_limit(3m)
  var dice = random.new(seed), world = thinned_world(edit dice)
  for _ in 0..20 {
    check_summary(world)
    for _ in 0..180 { world.step() }
  }
}
