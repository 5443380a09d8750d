// Small networks for the tests of the rules. Junction 0 is always the destination.
import ./announcement { JunctionId, ticks_per_second }
import ./network { Network }

pub const chain: List<(JunctionId, JunctionId)> = [(0, 1), (1, 2), (2, 3)]

pub fn web(links: [(JunctionId, JunctionId)]) -> Network {
  last = links.map(((a, b)) => max(a, b)).max() else 0
  var network = Network(last + 1, 0)
  for (a, b) in links { network.link(a, b, 30) }
  network
}

pub fn settled(links: [(JunctionId, JunctionId)]) -> Network {
  var network = web(links)
  run_for(edit network, 20)
  network
}

pub fn run_for(edit network: Network, seconds: Int) {
  for _ in 0..seconds * ticks_per_second { network.step() }
}

pub fn beliefs(network: Network) -> List<Int> {
  network.junctions.map(junction => Int(junction.mind.distance))
}
