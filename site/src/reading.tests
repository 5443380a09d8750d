import ./chart { Link, Place }
import ./world { World }

test "the summary follows a cut from its loop to the truth, and a mend until the news has spread" {
  var world = World()
  bridge = Link { a: :mill, b: :dune }
  expect of(world.network).summary() == "Every junction believes the truth."

  world.set_cut(bridge, true)
  expect of(world.network).summary()
    == "1 loop. 4 routes lean on nothing, and the count has reached 5."
  for _ in 0..1800 { world.step() }
  expect of(world.network).summary() == "Every junction believes the truth."

  world.set_cut(bridge, false)
  expect of(world.network).summary() == "4 junctions have yet to hear the true distance."
}

test "routes can lean on nothing without a loop" {
  var world = World()
  world.paint(:dune, :hold_down)
  world.set_cut(Link { a: :mill, b: :dune }, true)
  expect of(world.network).summary() == "No loop just now, but 3 routes lean on nothing."
}

test "a loop has a count, even while its junctions' distances happen to be the true ones" {
  var world = World()
  for place in [Place.cairn, :ferry] { world.set_cut(Link { a: place, b: :scree }, true) }
  expect (world.mind_at(:scree).route.distance, world.mind_at(:heath).route.distance) == (6, 5)
  expect of(world.network).summary()
    == "1 loop. 2 routes lean on nothing, and the count has reached 6."
}
