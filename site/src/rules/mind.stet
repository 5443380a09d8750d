// What a junction believes, and how it chooses that from the claims that it has heard.
import ./announcement { Announcement, Distance, JunctionId, Tick, no_way, ticks_per_second }
import ./wire { Wire }

// Every junction repeats its claim this often.
pub const period = 2 * ticks_per_second

// `via` is the neighbor that parcels are handed to. The destination has none, and nor does a
// junction that knows of no way.
pub type Mind {
  pub readonly is_destination: Bool = false,
  pub readonly via: JunctionId? = none,
  pub readonly distance: Distance = no_way,
}
  claim @is_destination == (@distance == 0)
  claim (@via is not none) == (0 < @distance < no_way)

pub fn Mind.new() -> Mind { Mind {} }

// The route is one hop longer than a claim that was heard from the neighbor that it goes through.
pub spec fn Mind.rests_on(self, wires: [Wire]) -> Bool {
  via = @via else return true
  any wire in wires {
    wire.from == via and wire.heard is some(heard) and @distance == heard.distance + 1
  }
}

// No claim that was heard would give a shorter route.
pub spec fn Mind.is_shortest(self, wires: [Wire]) -> Bool {
  every wire in wires {
    if wire.heard is some(heard) { @distance <= heard.distance + 1 }
  }
}

pub fn Mind.decide(edit self, wires: [Wire], is_destination: Bool) {
  claim @rests_on(wires) and @is_shortest(wires)
  claim @is_destination == is_destination

  self = if is_destination { Mind { is_destination, distance: 0 } } else { @best_offer(wires) }
}

// A tie goes to the neighbor that's already believed, so that routes don't flicker.
fn Mind.best_offer(self, wires: [Wire]) -> Mind {
  var best = Mind {}
  for at, wire in wires {
    invariant not best.is_destination
    invariant best.rests_on(wires) and best.is_shortest(wires[..at])

    heard = wire.heard else continue
    distance = heard.distance + 1
    if distance >= no_way { continue }
    if distance < best.distance or (distance == best.distance and @via == wire.from) {
      best = Mind { via: wire.from, distance }
    }
  }

  best
}

// What the junction `id` says at this tick, if anything.
pub fn Mind.speak(self, id: JunctionId, now: Tick) -> Announcement? {
  if not has_turn(id, now) { return none }
  Announcement { distance: @distance, sent_at: now }
}

// Each junction's turn comes at a different point in the period, so they don't speak in chorus.
fn has_turn(id: JunctionId, now: Tick) -> Bool { (now + id * 47) % period == 0 }
