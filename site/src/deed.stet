// What the viewer or the tour does to the world, as a value that can be kept and done again.
import ./chart { Link, Place }
import ./replaying { facts_of }
import ./tools { Brush }
import ./world { World }

pub type Deed =
  | cut(Link)
  | mend(Link)
  | build(Link)
  | move_lighthouse(Place)
  | restart(Place)
  | paint(Place, Brush)
  | pour(Place)

pub fn Deed.is_edit(self) -> Bool { self is not :paint(_, _) | :pour(_) }

// Only an edit is ever announced.
pub fn Deed.title(self) -> Text? {
  match self {
    :cut(link) => "Cut {link.title()}"
    :mend(link) => "Mend {link.title()}"
    :build(link) => "Build {link.title()}"
    :move_lighthouse(place) => "Move the lighthouse to {place.title}"
    :restart(place) => "Restart {place.title}"
    :paint(_, _) | :pour(_) => none
  }
}

pub fn Deed.apply(self, edit world: World) {
  spec cuts_no_link = self is :cut(link) and not (old world).has_link(link)
  claim @changes(old world) == not (cuts_no_link or identical(facts_of(world), facts_of(old world)))

  match self {
    :cut(link) => world.set_cut(link, true)
    :mend(link) => world.set_cut(link, false)
    :build(link) => world.build(link)
    :move_lighthouse(place) => world.move_lighthouse(place)
    :restart(place) => world.restart(place)
    :paint(place, brush) => world.paint(place, brush)
    :pour(place) => world.send_parcel(place)
  }
}

// Whether doing it would make any difference.
pub fn Deed.changes(self, world: World) -> Bool {
  match self {
    :cut(link) => world.has_link(link) and not world.is_cut(link)
    :mend(link) => world.is_cut(link)
    :build(link) => if world.has_link(link) { world.is_cut(link) } else { link.is_buildable() }
    :move_lighthouse(place) => place.id() != world.network.destination
    :restart(place) => world.network.junctions[place.id()].has_anything_to_forget()
    :paint(place, brush) => {
      had = world.mind_at(place).remedies
      brush.leaves(had) != had
    }
    :pour(_) => true
  }
}
