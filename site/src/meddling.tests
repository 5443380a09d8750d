// Does at random what a viewer might, for the tests of what has to hold at every moment.
import random
import ./chart { Link, Place }
import ./tools { Tool }
import ./world { World }

// Half of the time, it cuts a link or mends one.
pub fn meddle(edit world: World, edit dice: random.Rng) {
  place = any_place(edit dice)
  match dice.below(8) {
    0 => world.move_lighthouse(place)
    1 => world.build(Link { a: place, b: any_place(edit dice) })
    2 | 3 => {
      brushes = Tool.all.filter(tool => tool.is_brush())
      brush = brushes[dice.below(brushes.size)]
      for other in Place.all.filter(other => other.island == place.island) {
        world.paint(other, brush)
      }
    }
    else => {
      links = world.links()
      link = links[dice.below(links.size)]
      world.set_cut(link, not world.is_cut(link))
    }
  }
}

fn any_place(edit dice: random.Rng) -> Place { Place.all[dice.below(Place.all.size)] }
