// What a junction believes and what it says, and how its remedies change those.
import ./announcement { Announcement, JunctionId, Tick, no_way }
import ./remedies { Remedies }
import ./route { Route }
import ./wire { Wire }

// The ticks from a change to the triggered update that tells of it.
const reaction_time = 6

pub type Mind {
  pub readonly route: Route = Route {},
  pub readonly remedies: Remedies = Remedies {},
  update_at: Tick = 0,
}

pub fn Mind.new() -> Mind { Mind {} }

pub fn Mind.is_destination(self) -> Bool { @route.distance == 0 }

pub spec fn Mind.agrees_with(self, wires: [Wire]) -> Bool {
  @route.rests_on(wires) and @route.is_shortest(wires)
}

pub fn Mind.set_remedies(edit self, remedies: Remedies) { @remedies = remedies }

pub fn Mind.decide(edit self, wires: [Wire], is_destination: Bool, now: Tick) {
  claim @agrees_with(wires) and @is_destination() == is_destination

  chosen = if is_destination { Route { distance: 0 } } else { route.best_offer(wires, @route.via) }
  if chosen != @route and @update_at <= now { @update_at = now + reaction_time }
  @route = chosen
}

// What the junction `id` says to a neighbor at this tick, if anything.
pub fn Mind.speak(self, id: JunctionId, listener: JunctionId, now: Tick) -> Announcement? {
  // With either of the horizon's remedies, no route is repeated to the neighbor that it came from.
  claim if @remedies.horizon != :open and @route.via == listener {
    result is none or result?.distance == no_way
  }

  if not has_turn(id, now) and not (@remedies.hurries and @update_at == now) { return none }
  said = Announcement { distance: @route.distance, sent_at: now }
  if @route.via != listener { return said }
  match @remedies.horizon {
    :open => said
    :split => none
    :poisoned => Announcement { ..said, distance: no_way }
  }
}

// Every junction repeats its claim about every two seconds. Their clocks all run a little
// differently, so they never speak in chorus for long.
fn has_turn(id: JunctionId, now: Tick) -> Bool { (now + id * 47) % (110 + id * 8 % 21) == 0 }
