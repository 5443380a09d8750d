// How the network is doing at one tick, in the figures that the page reports.
import ./rules/announcement { JunctionId }
import ./rules/network { Network }
import ./rules/survey

// `mistaken` are the junctions whose distance is wrong. `count` is the highest distance of any
// route that leans on nothing, or 0. Such a distance may be right by chance. A junction that's
// `too_far` to count isn't mistaken in showing infinity.
pub data Reading {
  mistaken: List<JunctionId>,
  too_far: Int,
  leaning: Int,
  loops: Int,
  longest_loop: Int,
  count: Int,
}

pub fn of(network: Network) -> Reading {
  truth = survey.true_distances(network)
  ids = List.filled_by(truth.size, id => JunctionId(id))
  believed = network.junctions.map(junction => Int(junction.mind.route.distance))
  leaning = ids.filter(id => survey.footing(network, id) == :leaning)
  loops = network.loops()
  Reading {
    mistaken: ids.filter(id => believed[id] != survey.right_distance(truth[id])),
    too_far: truth.count(survey.is_too_far),
    leaning: leaning.size,
    loops: loops.size,
    longest_loop: loops.map(members => members.size).max() else 0,
    count: leaning.map(id => believed[id]).max() else 0,
  }
}

pub fn Reading.is_calm(self) -> Bool { @mistaken.is_empty() and @leaning == 0 }

pub fn Reading.summary(self) -> Text {
  leaning = "{@leaning.with_noun("route leans", "routes lean")} on nothing"
  if @loops > 0 {
    return "{@loops.with_noun("loop", "loops")}. {leaning}, and the count has reached {@count}."
  }

  if @leaning > 0 { return "No loop just now, but {leaning}." }
  if not @is_calm() {
    return "{@mistaken.size.with_noun("junction has", "junctions have")} the wrong distance."
  }

  if @too_far == 0 { return "Every junction believes the truth." }
  too_far = @too_far.with_noun("junction is", "junctions are")
  "{too_far} too far to count, and the rest believe the truth."
}
