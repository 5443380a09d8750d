// What the viewer or the tour does to the world, as a value that can be kept and done again.
// `World.apply` does one.
import ./chart { Link, Place }
import ./entry { Cause }
import ./replaying { facts_of }
import ./tools { Brush }
import ./world { World }

pub type Deed =
  | cut(Link)
  | mend(Link)
  | build(Link)
  | move_lighthouse(Place)
  | restart(Place)
  | paint(Place, Brush)
  | pour(Place)

// Building along a cut link mends it.
pub fn joining(link: Link, world: World) -> Deed {
  spec a = link.a.id()
  spec b = link.b.id()
  claim if replaying.after(facts_of(world), :deed(result)) is some(later) {
    not later.network.is_cut(a, b) and not later.network.is_cut(b, a)
  }

  if world.is_cut(link) { :mend(link) } else { :build(link) }
}

pub fn Deed.is_edit(self) -> Bool { self is not :paint(_, _) | :pour(_) }

// Whether doing it would make any difference.
pub fn Deed.changes(self, world: World) -> Bool {
  match self {
    :cut(link) => world.has_link(link) and not world.is_cut(link)
    :mend(link) => world.is_cut(link)
    :build(link) => not world.has_link(link) and link.is_buildable()
    :move_lighthouse(place) => place.id() != world.network.destination
    :restart(place) => world.network.junctions[place.id()].has_anything_to_forget()
    :paint(place, brush) => {
      had = world.mind_at(place).remedies
      brush.leaves(had) != had
    }
    :pour(_) => true
  }
}

// How it would go into the logbook. Only a deed that can begin trouble does.
pub fn Deed.cause(self, world: World) -> Cause? {
  match self {
    :cut(link) => :cuts([link])
    :move_lighthouse(place) => :move(chart.place_of(world.network.destination), place)
    :restart(place) => :restart(place)
    :mend(_) | :build(_) | :paint(_, _) | :pour(_) => none
  }
}

// Only an edit is ever announced.
pub fn Deed.title(self) -> Text? {
  match self {
    :cut(link) => "Cut {link.title()}"
    :mend(link) => "Mend {link.title()}"
    :build(link) => "Build {link.title()}"
    :move_lighthouse(place) => "Move the lighthouse to {place.title}"
    :restart(place) => "Restart {place.title}"
    :paint(_, _) | :pour(_) => none
  }
}
