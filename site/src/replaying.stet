// What a replay has to arrive at. These functions are only used in claims.
import ./chart { Link }
import ./history { History }
import ./recording { Event }
import ./rules/network { Network }
import ./traffic { Traffic }
import ./world { World }

// All of a world but its logbook, and how far its picture has eased.
pub data Facts { network: Network, traffic: Traffic, history: History }

pub fn facts_of(world: World) -> Facts {
  Facts { network: world.network, traffic: world.traffic, history: world.history }
}

// The facts follow from the earlier facts alone. To a proof, this is none if it doesn't return.
pub fn after(take facts: Facts, event: Event) -> Facts? {
  edit network = facts.network
  match event {
    :tick => {
      network.step()
      _ = facts.traffic.step(network)
      facts.history.record(network)
    }
    :deed(:cut(link)) => set_cut(edit network, link, true)
    :deed(:mend(link)) => set_cut(edit network, link, false)
    :deed(:build(link)) => if link.is_buildable() {
      network.link(link.a.id(), link.b.id(), link.crossing_time())
    }
    :deed(:move_lighthouse(place)) => network.move_destination(place.id())
    :deed(:restart(place)) => if network.junctions[place.id()].has_anything_to_forget() {
      network.restart(place.id())
    }
    :deed(:paint(place, brush)) => {
      had = network.junctions[place.id()].mind.remedies
      if brush.leaves(had) != had { network.set_remedies(place.id(), brush.leaves(had)) }
    }
    :deed(:pour(place)) => facts.traffic.send(place.id())
  }

  facts
}

fn set_cut(edit network: Network, link: Link, is_cut: Bool) {
  (a, b) = (link.a.id(), link.b.id())
  if network.has_link(a, b) and network.is_cut(a, b) != is_cut { network.set_cut(a, b, is_cut) }
}

pub spec fn replayed(opening: Facts, events: [Event]) -> Facts? {
  last = events.last() else return opening
  after(try replayed(opening, events[..events.size - 1]), last)
}
