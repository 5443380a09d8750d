import ./chart { Link }
import ./test_helpers/meddling { meddle }
import ./test_helpers/samples { spit_bridge, tangle_bridge }
import ./world { World }

test "no parcel is dropped while every route is sound" {
  var world = World()
  for _ in 0..3600 { world.step() }
  expect world.traffic.post.delivered > 500 and world.traffic.post.dropped == 0
}

test "every parcel that's dropped falls for a while, and then lies in the pile" {
  var world = World(), most_in_the_air = 0
  world.apply(:cut(tangle_bridge))
  for _ in 0..3000 {
    before = world.traffic.landed()
    world.step()
    expect world.traffic.landed() >= before
    most_in_the_air = max(most_in_the_air, world.traffic.falls.size)
  }

  expect most_in_the_air > 0
  expect world.traffic.landed() == world.traffic.post.dropped > 30
}

// Plays a tick, and returns the farthest that it moves a crate that's on a link.
fn longest_stride(edit world: World) -> F32 {
  on_links = world.traffic.post.parcels.filter(moving => moving.from != moving.to)
  places = Map.of(on_links, moving => (moving.serial, position(moving, world.lanes, 0)))
  world.step()
  var longest: F32 = 0
  for moving in world.traffic.post.parcels {
    before = places.get(moving.serial) else continue
    if moving.from == moving.to { continue }
    longest = max(longest, (position(moving, world.lanes, 0) - before).length())
  }

  longest
}

test "a parcel that's turned back in a loop stays on its own side of the circle" {
  var world = World()
  world.apply(:cut(spit_bridge))
  for _ in 0..360 { world.step() }
  world.apply(:cut(Link { a: :dune, b: :marram }))
  expect longest_stride(edit world) < 1.5
}

// In a tick, a parcel goes about half a unit, and its lane bends by up to a twentieth of its
// length.
test "whatever is done to the chart, no crate jumps from one place on a link to another" (
  seed: u32,
) {
  set_time_limit(3m)
  var world = World(), dice = random.new(seed)
  for _ in 0..12 {
    meddle(edit world, edit dice)
    if world.network.loops().first() is some(members) and dice.below(2) == 0 {
      for _ in 0..30 { world.step() }
      world.apply(:cut(Link { a: chart.place_of(members[0]), b: chart.place_of(members[1]) }))
    }

    longest_link = world.links().map(link => (link.a.at() - link.b.at()).length()).max()
      else panic("the chart has links")
    for _ in 0..dice.below(150) { expect longest_stride(edit world) < 1 + longest_link / 20 }
  }
}
