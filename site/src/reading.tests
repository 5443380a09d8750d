import ./chart { Link }
import ./world { World }

test "the summary follows a cut from its loop to the truth, and a mend until the news has spread" {
  var world = World()
  bridge = Link { a: :mill, b: :dune }
  expect of(world.network).summary() == "Every junction believes the truth."

  world.set_cut(bridge, true)
  expect of(world.network).summary()
    == "1 loop. 4 routes lean on nothing, and the count has reached 5."
  for _ in 0..1800 { world.step() }
  expect of(world.network).summary() == "Every junction believes the truth."

  world.set_cut(bridge, false)
  expect of(world.network).summary() == "4 junctions have yet to hear the true distance."
}

test "routes can lean on nothing without a loop" {
  var world = World()
  world.paint(:dune, :hold_down)
  world.set_cut(Link { a: :mill, b: :dune }, true)
  expect of(world.network).summary() == "No loop just now, but 3 routes lean on nothing."
}
