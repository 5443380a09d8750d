// Does at random what a viewer might, for the tests of what has to hold at every moment.
import random
import ../chart { Link, Place }
import ../deed { Deed }
import ../tools { Tool }
import ../world { World }

// Nearly half of the time, it cuts a link or mends one.
pub fn meddle(edit world: World, edit dice: random.Rng) {
  place = any_place(edit dice)
  match dice.below(9) {
    0 => world.apply(:move_lighthouse(place))
    1 => world.apply(deed.joining(Link { a: place, b: any_place(edit dice) }, world))
    2 | 3 => {
      brushes = Tool.all.filter(tool => tool.is_brush())
      brush = brushes[dice.below(brushes.size)]
      for other in Place.all.filter(other => other.island == place.island) {
        world.apply(:paint(other, brush))
      }
    }
    4 => world.apply(:restart(place))
    else => {
      links = world.links()
      link = links[dice.below(links.size)]
      cut_or_mend(edit world, link)
    }
  }
}

pub fn cut_or_mend(edit world: World, link: Link) {
  world.apply(if world.is_cut(link) { :mend(link) } else { :cut(link) })
}

pub fn apply_all(deeds: [Deed], edit world: World) {
  for deed in deeds { world.apply(deed) }
}

// Many of these change nothing. The cuts are of bridges, since few others cause any trouble.
pub fn any_deed(world: World, edit dice: random.Rng) -> Deed {
  bridges = chart.links.filter(link => link.is_bridge())
  brushes = Tool.all.filter(tool => tool.is_brush())
  (place, bridge) = (any_place(edit dice), bridges[dice.below(bridges.size)])
  match dice.below(14) {
    0 | 1 => :cut(bridge)
    2 | 3 => :mend(bridge)
    4 => deed.joining(
      if dice.below(2) == 0 { bridge } else { Link { a: place, b: any_place(edit dice) } },
      world,
    )
    5 => :move_lighthouse(place)
    6 | 7 => :pour(place)
    8 | 9 => :restart(place)
    else => :paint(place, brushes[dice.below(brushes.size)])
  }
}

// All that the page shows of two worlds is the same, apart from how far the picture has eased.
pub fn look_alike(a: World, b: World) -> Bool {
  (one, other) = (a.traffic, b.traffic)
  a.network == b.network
    and a.history == b.history
    and (one.post, one.falls, one.last_delivery) == (other.post, other.falls, other.last_delivery)
}

fn any_place(edit dice: random.Rng) -> Place { Place.all[dice.below(Place.all.size)] }
