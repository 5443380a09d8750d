// Charts with very long ways, and a slow way to measure them that has no idea of infinity.
import random
import ../chart { Place }
import ../world { World }

// The fewest uncut links from each junction to the lighthouse, if any chain of them leads there.
pub fn slow_distances(world: World) -> List<Int?> {
  var distances: List<Int?> = Place.all.map(_ => none)
  distances[world.network.destination] = 0
  whole = world.links().filter(link => not world.is_cut(link))
  for _ in Place.all {
    for link in whole {
      for (near, far) in [(link.a.id(), link.b.id()), (link.b.id(), link.a.id())] {
        through = (distances[near] else continue) + 1
        distances[far] = min(distances[far] else through, through)
      }
    }
  }

  distances
}

// Cuts links until each junction has just one way left, and then may cut one more. About a tenth of
// these charts have a junction that's too far to count.
pub fn thinned_world(edit dice: random.Rng) -> World {
  var world = World(), links = world.links()
  world.apply(:move_lighthouse(Place.all[dice.below(Place.all.size)]))
  dice.shuffle(edit links)
  for link in links {
    world.apply(:cut(link))
    if slow_distances(world).has(none) { world.apply(:mend(link)) }
  }

  world.apply(:cut(links[dice.below(links.size)]))
  world
}
