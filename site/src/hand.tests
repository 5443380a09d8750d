import shading { vec2 }
import ./rules/remedies { Remedy }
import ./test_helpers/meddling { apply_all }
import ./test_helpers/samples { spit_bridge, tripod_bridge }
import ./test_models/surveyor { reason_against }

// As in a laptop's window.
const scale: F32 = 5

fn lift(edit hand: Hand, edit world: World) {
  if hand.lift(world) is some(:deed(asked)) { world.apply(asked) }
}

fn drag(edit hand: Hand, edit world: World, from: Vec2, to: Vec2) {
  apply_all(hand.put_down(from), edit world)
  for step in 1..=10 {
    apply_all(hand.move(world, from.mix(to, F32(step) / 10), scale), edit world)
  }

  lift(edit hand, edit world)
}

fn cut_links(world: World) -> List<Link> { world.links().filter(link => world.is_cut(link)) }

test "a tap cuts the link under it even if it wobbles, and another tap mends it" {
  var world = World(), hand = Hand()
  drag(
    edit hand,
    edit world,
    spit_bridge.middle() - vec2(0, 0.4),
    spit_bridge.middle() + vec2(0, 0.4),
  )
  expect cut_links(world) == [spit_bridge]
  drag(edit hand, edit world, spit_bridge.middle(), spit_bridge.middle())
  expect cut_links(world).is_empty()
}

test "a drag cuts every link that it crosses, and no other" {
  var world = World(), hand = Hand()
  drag(edit hand, edit world, vec2(63, 10), vec2(63, 58))
  expect cut_links(world) == [spit_bridge, tripod_bridge]
}

test "a tap on the sea or on a junction cuts nothing, and nor does moving without pressing" {
  var world = World(), hand = Hand()
  drag(edit hand, edit world, vec2(10, 90), vec2(10, 90))
  drag(edit hand, edit world, Place.mill.at(), Place.mill.at())
  apply_all(hand.move(world, Place.holly.at(), scale), edit world)
  expect cut_links(world).is_empty()
}

fn places_with(world: World, remedy: Remedy) -> List<Place> {
  Place.all.filter(place => world.network.junctions[place.id()].mind.remedies.has(remedy))
}

test "a brush paints the junctions along its stroke and cuts nothing, and washing undoes it" {
  var world = World(), hand = Hand { tool: :hold_down }
  drag(edit hand, edit world, Place.shingle.at(), Place.dune.at() + vec2(0, 3))
  expect places_with(world, :hold_down) == [:dune, :marram, :shingle]
  expect places_with(world, :split_horizon).is_empty() and cut_links(world).is_empty()

  hand.tool = :wash
  drag(edit hand, edit world, Place.marram.at(), Place.marram.at())
  expect places_with(world, :hold_down) == [:dune, :shingle]
}

test "each brush gives the remedy that it's named for, and no other, to the junction that's tapped" {
  var world = World()
  for remedy in Remedy.all {
    var hand = Hand { tool: Tool.from_name(remedy.name) else panic("each has a brush") }
    drag(edit hand, edit world, Place.gorse.at(), Place.gorse.at())
    for other in Remedy.all {
      expect places_with(world, other) == if other == remedy { [Place.gorse] } else { [] }
    }

    world.apply(:paint(:gorse, :wash))
  }
}

test "a new link joins two junctions, and becomes a shortcut" {
  var world = World(), hand = Hand { tool: :build }
  drag(edit hand, edit world, Place.shingle.at(), Place.mill.at() + vec2(1, 1))
  for _ in 0..600 { world.step() }
  expect world.links().size == chart.links.size + 1
  expect world.mind_at(:point).route.distance == 3
}

test "no link is built to the sea, to where it began, through a junction or right across the chart" {
  var world = World(), hand = Hand { tool: :build }
  to = each(vec2(40, 5), Place.dune.at(), Place.harbor.at(), Place.thistle.at())
  drag(edit hand, edit world, Place.dune.at(), to)
  expect world.links().size == chart.links.size
}

test "building along a cut link mends it" {
  var world = World(), hand = Hand { tool: :build }
  world.apply(:cut(spit_bridge))
  drag(edit hand, edit world, Place.dune.at(), Place.mill.at())
  expect cut_links(world).is_empty() and world.links().size == chart.links.size
}

test "every pair gets the surveyor's reason, and is built or mended just when there's none" {
  var world = World(), hand = Hand()
  hand.tool = :build
  world.apply(:cut(tripod_bridge))
  whole = chart.links.filter(link => link != tripod_bridge)
  for a in Place.all {
    for b in Place.all {
      _ = hand.put_down(a.at())
      _ = hand.move(world, b.at(), 5)
      reason = reason_against(Link { a, b }, whole)
      match hand.lift(world) {
        some(:refusal(given)) => expect reason == given
        some(:deed(asked)) => expect reason is none and a != b and asked.changes(world)
        none => expect reason is none and a == b
      }
    }
  }
}

test "the lighthouse moves at once to the junction that's tapped, and no parcel moves with it" {
  var world = World(), hand = Hand { tool: :lighthouse }
  drag(edit hand, edit world, Place.tarn.at(), Place.tarn.at())
  expect world.mind_at(:tarn).is_destination() and not world.mind_at(:harbor).is_destination()
  expect world.network.loops() == [[Place.harbor.id(), Place.mill.id()]]
  expect world.traffic.post == World().traffic.post
}

test "parcels pour for as long as a junction is held" {
  var world = World(), hand = Hand { tool: :parcels }
  apply_all(hand.put_down(Place.tarn.at()), edit world)
  var untouched = World()
  for tick in 0..100 {
    if tick == 50 { lift(edit hand, edit world) }
    apply_all(hand.keep_pouring(world), edit world)
    world.step()
    untouched.step()
  }

  expect world.traffic.post.sent == untouched.traffic.post.sent + 11
}

test "a junction that's held with Restart restarts once, as it's touched, and the sea doesn't" {
  var world = World(), hand = Hand { tool: :restart }
  expect hand.put_down(Place.tarn.at()) == [:restart(:tarn)]
  for _ in 0..10 {
    world.step()
    expect hand.keep_pouring(world).is_empty()
  }

  expect hand.move(world, Place.cairn.at(), scale).is_empty() and hand.lift(world) is none
  expect hand.put_down(vec2(10, 90)).is_empty()
}

data Gesture { tool: Tool, from: Place, to: Place, pause: u8 }

test "after any gestures, the whole chart settles and every parcel's journey ends" (
  gestures: [Gesture],
) {
  set_time_limit(3m)
  var world = World(), hand = Hand()
  for gesture in gestures {
    hand.tool = gesture.tool
    drag(edit hand, edit world, gesture.from.at() + vec2(1, 2), gesture.to.at() + vec2(2, -1))
    for _ in 0..gesture.pause { world.step() }
  }

  var calm_ticks = 0
  for _ in 0..20_000 {
    world.step()
    calm_ticks = if world.reading().is_calm() { calm_ticks + 1 } else { 0 }
    if calm_ticks == 1200 { break }
  }

  expect calm_ticks == 1200
  post = world.traffic.post
  expect post.parcels.all(moving => moving.serial > post.sent - 300)
}
