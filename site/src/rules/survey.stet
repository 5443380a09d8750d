// The truth about a network, which the viewer may know and the junctions may not.
import ./announcement { Distance, JunctionId, no_way }
import ./network { Network }

// A chain of whole links that leads out from the destination to `end`.
pub spec fn is_way(network: Network, chain: [JunctionId], end: JunctionId) -> Bool {
  chain.size > 0
    and chain[0] == network.destination
    and chain[chain.size - 1] == end
    and every at in 1..chain.size { are_joined(network, chain[at - 1], chain[at]) }
}

spec fn are_joined(network: Network, a: JunctionId, b: JunctionId) -> Bool {
  a < network.junctions.size
    and any wire in network.junctions[a].wires { wire.from == b and not wire.is_cut }
}

// Each neighbor that the junction has a whole link to is no more than `most` away.
spec fn has_neighbors_within(
  network: Network,
  distances: [Size?],
  id: JunctionId,
  most: Int,
) -> Bool {
  every wire in network.junctions[id].wires {
    wire.is_cut or (distances.get(wire.from) is some(some(hops)) and hops <= most)
  }
}

// No distance could be shortened, or given to a junction that has none, by going through a
// neighbor.
spec fn misses_no_way(network: Network, distances: [Size?]) -> Bool {
  distances.size == network.junctions.size
    and distances[network.destination] == 0
    and every id, distance in distances {
      if distance is some(hops) { has_neighbors_within(network, distances, id, hops + 1) }
    }
}

// Every distance but the destination's is one more than a neighbor's, over a whole link.
spec fn invents_no_way(network: Network, distances: [Size?]) -> Bool {
  every id, distance in distances {
    if distance is some(hops) and id != network.destination {
      any nearer in 0..distances.size {
        are_joined(network, nearer, id) and distances[nearer] is some(less) and less + 1 == hops
      }
    }
  }
}

// The fewest whole links from each junction to the destination, however many that is, or none if no
// chain of them leads there.
pub fn true_distances(network: Network) -> List<Size?> {
  claim misses_no_way(network, result) and invents_no_way(network, result)

  var distances: List<Size?> = List.filled(network.junctions.size, none)
  var frontier: List<JunctionId> = [network.destination], distance: Size = 0
  distances[network.destination] = 0
  while not frontier.is_empty() {
    invariant every id in frontier { distances.get(id) == some(some(distance)) }
    invariant every id, found in distances {
      if found is some(hops) {
        hops <= distance
          and (frontier.has(id) or has_neighbors_within(network, distances, id, hops + 1))
      }
    }

    distance += 1
    frontier = spread(network, edit distances, frontier, distance)
  }

  distances
}

// Gives `distance` to the frontier's neighbors that have none yet, and returns them.
fn spread(
  network: Network,
  edit distances: [Size?],
  frontier: [JunctionId],
  distance: Size,
) -> List<JunctionId> {
  proved require distances.size == network.junctions.size
  claim every id, was in old distances {
    if result.has(id) {
      was is none
        and distances[id] == distance
        and any from in frontier { are_joined(network, from, id) }
    } else {
      distances[id] == was
    }
  }

  claim every id in result { id < distances.size }
  claim every id in frontier {
    every wire in network.junctions[id].wires { wire.is_cut or distances[wire.from] is not none }
  }

  var reached = List<JunctionId>()
  for id in frontier {
    for wire in network.junctions[id].wires {
      if wire.is_cut or distances[wire.from] is not none { continue }
      distances[wire.from] = distance
      reached.push(wire.from)
    }
  }

  reached
}

// Wherever a chain leads there's a distance, and no chain is shorter than that.
pub proof fn every_way_is_found(
  network: Network,
  distances: [Size?],
  chain: [JunctionId],
  end: JunctionId,
) {
  require misses_no_way(network, distances) and is_way(network, chain, end)
  claim distances.get(end) is some(some(hops)) and hops < chain.size

  if chain.size > 1 {
    every_way_is_found(network, distances, chain[..chain.size - 1], chain[chain.size - 2])
  }
}

pub fn is_too_far(truth: Size?) -> Bool { truth is some(hops) and hops >= no_way }

// What a junction ought to show. For one that's too far to count, that's infinity.
pub fn right_distance(truth: Size?) -> Distance { min(truth else no_way, no_way) }

// Whether every claim that's remembered or on its way is what its speaker would say now, and none
// is missing. Right distances don't show this, since split horizon's silence leaves an old claim
// standing until it's forgotten. Silence and "no way" count as the same.
pub fn is_up_to_date(network: Network) -> Bool {
  for id, junction in network.junctions {
    for wire in junction.wires {
      if wire.is_cut { continue }
      offer = network.junctions[wire.from].mind.offer_to(id) else no_way
      if (wire.heard?.distance else no_way) != offer { return false }
      if wire.pulses.any(pulse => pulse.distance != offer) { return false }
    }
  }

  true
}

// A route is sound if following the directions leads to the destination. It leans on nothing if
// they go round a loop, or end at a junction that has no way.
pub type Footing = sound | leaning | no_route

pub fn footing(network: Network, id: JunctionId) -> Footing {
  if network.junctions[id].mind.route.distance == no_way { return :no_route }
  var at = id
  for _ in network.junctions {
    if at == network.destination { return :sound }
    at = network.junctions[at].mind.route.via else break
  }

  :leaning
}
