// A junction's belief about the way, and how the best one is picked from what it has heard.
import ./announcement { Distance, JunctionId, no_way }
import ./wire { Wire }

// `via` is the neighbor that parcels are handed to. The destination has none, and nor does a
// junction that knows of no way.
pub data Route { via: JunctionId? = none, distance: Distance = no_way }
  where (via is not none) == (0 < distance < no_way)

// The route is one hop longer than a claim that was heard from the neighbor that it goes through.
pub spec fn Route.rests_on(self, wires: [Wire]) -> Bool {
  via = @via else return true
  any wire in wires {
    wire.from == via and wire.heard is some(heard) and @distance == heard.distance + 1
  }
}

// No claim that was heard would give a shorter route.
pub spec fn Route.is_shortest(self, wires: [Wire]) -> Bool {
  every wire in wires {
    if wire.heard is some(heard) { @distance <= heard.distance + 1 }
  }
}

// A tie goes to the neighbor that's already believed, so that routes don't flicker.
pub fn best_offer(wires: [Wire], believed: JunctionId?) -> Route {
  claim result.distance > 0 and result.rests_on(wires) and result.is_shortest(wires)

  var best = Route {}
  for at, wire in wires {
    invariant best.distance > 0 and best.rests_on(wires) and best.is_shortest(wires[..at])

    heard = wire.heard else continue
    distance = heard.distance + 1
    if distance >= no_way { continue }
    if distance < best.distance or (distance == best.distance and believed == wire.from) {
      best = Route { via: wire.from, distance }
    }
  }

  best
}
