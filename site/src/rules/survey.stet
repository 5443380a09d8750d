// The truth about a network, which the viewer may know and the junctions may not.
import ./announcement { Distance, JunctionId, no_way }
import ./network { Network }

// A chain of whole links that leads out from the destination to `end`.
pub spec fn is_way(network: Network, chain: [JunctionId], end: JunctionId) -> Bool {
  chain.size > 0
    and chain[0] == network.destination
    and chain[chain.size - 1] == end
    and every at in 1..chain.size { are_joined(network, chain[at - 1], chain[at]) }
}

spec fn are_joined(network: Network, a: JunctionId, b: JunctionId) -> Bool {
  a < network.junctions.size and any wire in network.junctions[a].wires {
    wire.from == b and not wire.is_cut
  }
}

// The fewest whole links from each junction to the destination.
pub fn true_distances(network: Network) -> List<Distance> {
  var distances = List.filled(network.junctions.size, Distance(no_way))
  var frontier: List<JunctionId> = [network.destination]
  distances[network.destination] = 0
  for distance in 1..no_way {
    for id in replace(edit frontier, []) {
      for wire in network.junctions[id].wires {
        if wire.is_cut or distances[wire.from] < no_way { continue }
        distances[wire.from] = distance
        frontier.push(wire.from)
      }
    }
  }

  distances
}

// Whether every claim that's remembered or on its way is what its speaker would say now, and none
// is missing. Right distances don't show this, since split horizon's silence leaves an old claim
// standing until it's forgotten. Silence and "no way" count as the same.
pub fn is_up_to_date(network: Network) -> Bool {
  for id, junction in network.junctions {
    for wire in junction.wires {
      if wire.is_cut { continue }
      offer = network.junctions[wire.from].mind.offer_to(id) else no_way
      if (wire.heard?.distance else no_way) != offer { return false }
      if wire.pulses.any(pulse => pulse.distance != offer) { return false }
    }
  }

  true
}

// A route is sound if following the directions leads to the destination. It leans on nothing if
// they go round a loop, or end at a junction that has no way.
pub type Footing = sound | leaning | no_route

pub fn footing(network: Network, id: JunctionId) -> Footing {
  if network.junctions[id].mind.route.distance == no_way { return :no_route }
  var at = id
  for _ in network.junctions {
    if at == network.destination { return :sound }
    at = network.junctions[at].mind.route.via else break
  }

  :leaning
}
