// Beliefs change in jumps, and the picture eases after them. A mood is how far it has got.
import shading { mix }
import ./rules/announcement { Distance, JunctionId, no_way }
import ./rules/network { Network }
import ./rules/survey

// `level` follows the believed distance. `leaning` and `lost` go from 0 to 1 as the junction's
// route leans on nothing or is gone. `flash` fades from 1 after the distance changes. `distance` is
// private because it can be a tick behind, so a number that's shown has to come from the network.
pub type Mood {
  distance: Distance,
  pub readonly level: F32,
  pub readonly leaning: F32,
  pub readonly lost: F32,
  pub readonly flash: F32 = 0,
}

pub fn of(network: Network) -> List<Mood> {
  List.filled_by(network.junctions.size, id => goal(network, id))
}

fn goal(network: Network, id: JunctionId) -> Mood {
  distance = network.junctions[id].mind.route.distance
  Mood {
    distance,
    level: F32(distance),
    leaning: if survey.footing(network, id) == :leaning { 1 } else { 0 },
    lost: if distance == no_way { 1 } else { 0 },
  }
}

pub fn follow(edit moods: [Mood], network: Network) {
  for id, edit mood in moods {
    wanted = goal(network, id)

    // Fog hides a lost junction's ground, so that stays at the level that it had reached.
    if wanted.distance < no_way { mood.level = mix(mood.level, wanted.level, 0.035) }
    mood.leaning = mix(mood.leaning, wanted.leaning, 0.08)
    mood.lost = mix(mood.lost, wanted.lost, 0.04)
    mood.flash = if wanted.distance == mood.distance { mood.flash * 0.95 } else { 1 }
    mood.distance = wanted.distance
  }
}
