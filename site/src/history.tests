import ./chart { Place }
import ./test_helpers/samples { spit_bridge }
import ./world { World }

test "a cut appears at the right-hand end, as a step and a loop" {
  var world = World()
  world.apply(:cut(spit_bridge))
  for _ in 0..30 { world.step() }
  expect staircase(world.history.samples, Place.dune.id()) == "M0 2H119V4H120"
  expect staircase(world.history.samples, Place.mill.id()) == "M0 1H120"
  expect loop_times(world.history.samples) == "M119 0h1"
}
