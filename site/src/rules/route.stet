// A junction's belief about the way, and how the best one is picked from what it has heard.
import ./announcement { Announcement, Distance, JunctionId, SequenceNumber, Standing, no_way }
import ./wire { Wire }

// `via` is the neighbor that parcels are handed to. The destination has none, and nor does a
// junction that knows of no way.
pub data Route {
  via: JunctionId? = none,
  distance: Distance = no_way,
  sequence_number: SequenceNumber = 0,
} where (via is not none) == (0 < distance < no_way)

pub fn Route.standing(self) -> Standing {
  Standing { sequence_number: @sequence_number, distance: @distance }
}

// Which claims a junction is willing to believe. Without a remedy, it believes anyone.
pub type Trust = anyone | nobody | better_than(Standing)

pub fn Trust.admits(self, heard: Announcement) -> Bool {
  claim if self == :anyone { result }

  match self {
    :anyone => true
    :nobody => false
    :better_than(bar) => heard.standing().beats(bar)
  }
}

// The route is one hop longer than a claim that was heard from the neighbor that it goes through.
pub spec fn Route.rests_on(self, wires: [Wire], trust: Trust) -> Bool {
  via = @via else return true
  any wire in wires {
    wire.from == via
      and wire.heard is some(heard)
      and trust.admits(heard)
      and @distance == heard.distance + 1
      and @sequence_number == heard.sequence_number
  }
}

// No claim that was heard, and can be trusted, would give a shorter route.
pub spec fn Route.is_shortest(self, wires: [Wire], trust: Trust) -> Bool {
  every wire in wires {
    if wire.heard is some(heard) and trust.admits(heard) { @distance <= heard.distance + 1 }
  }
}

// A tie goes to the neighbor that's already believed, so that routes don't flicker.
pub fn best_offer(wires: [Wire], trust: Trust, believed: JunctionId?) -> Route {
  claim result.distance > 0 and result.rests_on(wires, trust) and result.is_shortest(wires, trust)

  var best = Route {}
  for wire in wires {
    heard = wire.heard else continue
    distance = heard.distance + 1
    if distance >= no_way or not trust.admits(heard) { continue }
    if distance < best.distance or (distance == best.distance and believed == wire.from) {
      best = Route { via: wire.from, distance, sequence_number: heard.sequence_number }
    }
  }

  best
}
