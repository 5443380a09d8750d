// What one junction knows and believes, put into words.
import ./chart { Place }
import ./rules/announcement { JunctionId, no_way }
import ./rules/mind { Mind }
import ./rules/network { Network }
import ./rules/survey
import ./rules/wire { Wire }

pub data Claim { neighbor: Place, text: Text, is_believed: Bool }

// There's no `truth` to tell if the belief says it all.
pub data Testimony { belief: Text, truth: Text?, claims: List<Claim> }

pub fn of(network: Network, place: Place) -> Testimony {
  claim if result.truth == "In truth, there's no way." {
    every chain: List<JunctionId> { not survey.is_way(network, chain, place.id()) }
  }

  junction = network.junctions[place.id()]
  distances = survey.true_distances(network)

  // The search misses no neighbor, so it follows any chain to its end.
  prove every chain: List<JunctionId> {
    if survey.is_way(network, chain, place.id()) { distances[place.id()] is not none }
  } by {
    if survey.is_way(network, chain, place.id()) {
      survey.every_way_is_found(network, distances, chain, place.id())
    }
  }

  Testimony {
    belief: belief(junction.mind),
    truth: truth(distances[place.id()], junction.mind),
    claims: junction.wires.map(wire => Claim {
      neighbor: chart.place_of(wire.from),
      text: claim_on(wire, junction.mind),
      is_believed: junction.mind.route.via == wire.from,
    }),
  }
}

fn hops(distance: Int) -> Text { distance.with_noun("hop", "hops") }

fn belief(state: Mind) -> Text {
  if state.is_destination() { return "It has the lighthouse." }
  if state.held_until is not none { return "It's holding down, and believes nobody." }
  via = state.route.via else return "It knows of no way."
  "It believes it's {hops(state.route.distance)} away, by {chart.place_of(via).title}."
}

fn truth(distance: Size?, state: Mind) -> Text? {
  is_right = state.route.distance == survey.right_distance(distance)
  match distance {
    some(far) if survey.is_too_far(far) => "In truth, it's {hops(far)} away, too far to count."
    _ if is_right => none
    some(near) => "In truth, it's {hops(near)} away."
    none => "In truth, there's no way."
  }
}

fn claim_on(wire: Wire, state: Mind) -> Text {
  neighbor = chart.place_of(wire.from).title
  if wire.is_cut { return "{neighbor} is cut off" }
  heard = wire.heard else return "{neighbor} is silent"
  if heard.distance == no_way { return "{neighbor} says there's no way" }
  doubt = if state.trust().admits(heard) { "" } else { " (not trusted)" }
  "{neighbor} says {heard.distance}{doubt}"
}
