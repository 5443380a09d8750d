// Small networks for the tests of the rules. Junction 0 is always the destination.
import ./announcement { JunctionId, ticks_per_second }
import ./network { Network }
import ./remedies { Remedies, Remedy }

pub const chain: List<(JunctionId, JunctionId)> = [(0, 1), (1, 2), (2, 3)]
pub const triangle: List<(JunctionId, JunctionId)> = [(0, 1), (1, 2), (2, 3), (3, 1)]

pub fn web(links: [(JunctionId, JunctionId)]) -> Network {
  last = links.map(((a, b)) => max(a, b)).max() else 0
  var network = Network(last + 1, 0)
  for (a, b) in links { network.link(a, b, 30) }
  network
}

pub fn settled(links: [(JunctionId, JunctionId)]) -> Network { painted(links, []) }

// A network that has settled, with the same remedies on every junction.
pub fn painted(links: [(JunctionId, JunctionId)], chosen: [Remedy]) -> Network {
  var network = web(links), remedies = Remedies {}
  for remedy in chosen { remedies = remedies.plus(remedy) }
  for id in 0..network.junctions.size { network.set_remedies(id, remedies) }
  run_for(edit network, 20)
  network
}

pub fn run_for(edit network: Network, seconds: Int) {
  for _ in 0..seconds * ticks_per_second { network.step() }
}

pub fn beliefs(network: Network) -> List<Int> {
  network.junctions.map(junction => Int(junction.mind.route.distance))
}
