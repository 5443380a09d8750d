// Every junction's believed distance over the last minute.
import ./rules/announcement { Distance, ticks_per_second }
import ./rules/network { Network }

pub const sample_count = 120
const ticks_between_samples = ticks_per_second / 2

pub data Sample { distances: List<Distance>, has_loop: Bool }

// The oldest sample comes first.
pub type History { pub readonly samples: List<Sample> }

pub fn History.new(network: Network) -> History {
  History { samples: List.filled(sample_count, sample_of(network)) }
}

fn sample_of(network: Network) -> Sample {
  Sample {
    distances: network.junctions.map(junction => junction.mind.route.distance),
    has_loop: not network.loops().is_empty(),
  }
}

// Call this at each tick.
pub fn History.record(edit self, network: Network) {
  if network.now % ticks_between_samples != 0 { return }
  _ = @samples.remove(0)
  @samples.push(sample_of(network))
}

// One junction's staircase as an SVG path, with a unit across for a sample and a unit down for a
// hop.
pub fn staircase(samples: [Sample], id: Size) -> Text {
  var path = "M0 {samples[0].distances[id]}"
  for at in 1..samples.size {
    distance = samples[at].distances[id]
    if distance != samples[at - 1].distances[id] { path.add("H{at}V{distance}") }
  }

  "{path}H{samples.size}"
}

// A line along the times when there was a loop.
pub fn loop_times(samples: [Sample]) -> Text {
  var path = ""
  for at, sample in samples {
    if sample.has_loop { path.add("M{at} 0h1") }
  }

  path
}
