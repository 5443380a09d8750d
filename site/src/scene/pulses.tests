import shading { vec2 }
import ../chart { Place }
import ../test_helpers/samples { spit_bridge }
import ../world { World }

const desktop = Stage(vec2(1100, 700))

test "nothing is news in a settled world, though announcements keep coming" {
  pulses = in_flight(World().network, desktop)
  expect pulses.size > 20 and not pulses.any(pulse => pulse.is_news)
}

test "the first news of a cut sets out from the junction beside it" {
  var world = World()
  world.apply(:cut(spit_bridge))
  while not in_flight(world.network, desktop).any(pulse => pulse.is_news) { world.step() }
  for _ in 0..10 { world.step() }

  [news] =
    in_flight(world.network, desktop).filter(pulse => pulse.is_news)[..] else panic("one is sent")
  (dune, marram) = (desktop.place(Place.dune.at()), desktop.place(Place.marram.at()))
  expect news.distance == 4 and (news.at - dune.mix(marram, 0.2)).length() < 0.01
}
