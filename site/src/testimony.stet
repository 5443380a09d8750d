// What one junction knows and believes, put into words.
import ./chart { Place }
import ./rules/announcement { JunctionId, no_way }
import ./rules/mind { Mind }
import ./rules/network { Network }
import ./rules/survey
import ./rules/wire { Wire }

pub data Claim { neighbor: Place, text: Text, is_believed: Bool }
pub data Testimony { belief: Text, truth: Text, is_true: Bool, claims: List<Claim> }

pub fn of(network: Network, place: Place) -> Testimony {
  claim if result.truth == "In truth, there's no way." {
    every chain: List<JunctionId> { not survey.is_way(network, chain, place.id()) }
  }

  junction = network.junctions[place.id()]
  distance = survey.true_distances(network)[place.id()]
  Testimony {
    belief: belief(junction.mind),
    truth: if distance == no_way {
      "In truth, there's no way."
    } else {
      "In truth, it's {hops(distance)} away."
    },
    is_true: distance == junction.mind.route.distance,
    claims: junction.wires.map(link => Claim {
      neighbor: chart.place_of(link.from),
      text: claim_on(link, junction.mind),
      is_believed: junction.mind.route.via == link.from,
    }),
  }
}

fn hops(distance: Int) -> Text { distance.with_noun("hop", "hops") }

fn belief(state: Mind) -> Text {
  if state.is_destination() { return "It has the lighthouse." }
  if state.held_until is not none { return "It's holding down, and believes nobody." }
  via = state.route.via else return "It knows of no way."
  "It believes it's {hops(state.route.distance)} away, by {chart.place_of(via).title}."
}

fn claim_on(link: Wire, state: Mind) -> Text {
  neighbor = chart.place_of(link.from).title
  if link.is_cut { return "{neighbor} is cut off" }
  heard = link.heard else return "{neighbor} is silent"
  if heard.distance == no_way { return "{neighbor} says there's no way" }
  doubt = if state.trust().admits(heard) { "" } else { " (not trusted)" }
  "{neighbor} says {heard.distance}{doubt}"
}
