// What a junction believes and what it says, and how its remedies change those.
import ./announcement {
  Announcement, Distance, JunctionId, Standing, Tick, no_way, ticks_per_second,
}
import ./remedies { Remedies }
import ./route { Route, Trust }
import ./wire { Wire }

// The ticks from a change to the triggered update that tells of it.
const reaction_time = 6

// A hold-down has to outlast a stale claim, so it's longer than a wire's memory.
pub const hold_time = 9 * ticks_per_second

// The destination moves on to the next sequence number this often.
const renumbering_time = 5 * ticks_per_second

// `record` is the best standing that the junction has ever had. `held_until` is when its hold-down
// ends, if it's in one.
pub type Mind {
  pub readonly route: Route = Route {},
  pub readonly remedies: Remedies = Remedies {},
  pub readonly record: Standing = Standing { sequence_number: 0, distance: no_way },
  pub readonly held_until: Tick? = none,
  update_at: Tick = 0,
}
  claim @route.distance == no_way or not @route.standing().beats(@record)
  claim @held_until is none or @remedies.holds_down

pub fn Mind.new() -> Mind { Mind {} }

pub fn Mind.is_destination(self) -> Bool { @route.distance == 0 }

// A claim that beats a junction's own record can't be an echo of anything that it once said.
pub fn Mind.trust(self) -> Trust {
  claim if not @remedies.holds_down and not @remedies.checks_sequence_numbers { result == :anyone }

  if @held_until is not none { return :nobody }
  if @remedies.checks_sequence_numbers { :better_than(@record) } else { :anyone }
}

pub spec fn Mind.agrees_with(self, wires: [Wire]) -> Bool {
  @route.rests_on(wires, @trust()) and @route.is_shortest(wires, @trust())
}

pub fn Mind.set_remedies(edit self, remedies: Remedies) {
  @remedies = remedies
  if not remedies.holds_down { @held_until = none }
}

pub fn Mind.decide(edit self, wires: [Wire], is_destination: Bool, now: Tick) {
  claim @agrees_with(wires) and @is_destination() == is_destination
  claim @remedies == old @remedies and not (old @record).beats(@record)

  if @held_until is some(end) and end <= now { @held_until = none }
  if is_destination {
    @held_until = none
    @adopt(Route { distance: 0, sequence_number: now / renumbering_time }, now)
    return
  }

  offer = route.best_offer(wires, @trust(), @route.via)
  if @remedies.holds_down and offer.distance > @route.distance {
    @held_until = now + hold_time
    @adopt(Route {}, now)
  } else {
    @adopt(offer, now)
  }
}

// The record is kept, even without sequence numbers, since they may be painted later. Its old
// claims are still out there, and only the record tells it that one of them has come back.
pub fn Mind.restart(edit self, now: Tick) {
  @held_until = none
  if not @is_destination() { @adopt(Route {}, now) }
}

fn Mind.adopt(edit self, chosen: Route, now: Tick) {
  is_news = chosen.distance != @route.distance or chosen.via != @route.via
  if is_news and @update_at <= now { @update_at = now + reaction_time }
  if chosen.distance < no_way and chosen.standing().beats(@record) { @record = chosen.standing() }
  @route = chosen
}

// What the junction `id` says to a neighbor at this tick, if anything.
pub fn Mind.speak(self, id: JunctionId, listener: JunctionId, now: Tick) -> Announcement? {
  // With either of the horizon's remedies, no route is repeated to the neighbor that it came from.
  claim if @remedies.horizon != :open and @route.via == listener {
    result is none or result?.distance == no_way
  }

  if not has_turn(id, now) and not (@remedies.triggers_updates and @update_at == now) {
    return none
  }

  Announcement {
    distance: try @offer_to(listener),
    sequence_number: @route.sequence_number,
    sent_at: now,
  }
}

// The distance that it gives a neighbor whenever it speaks, unless it keeps silent to that one.
pub fn Mind.offer_to(self, listener: JunctionId) -> Distance? {
  if @route.via != listener { return @route.distance }
  match @remedies.horizon {
    :open => @route.distance
    :split => none
    :poisoned => no_way
  }
}

// Every junction repeats its claim about every two seconds. Their clocks all run a little
// differently, so they never speak in chorus for long.
fn has_turn(id: JunctionId, now: Tick) -> Bool { (now + id * 47) % (110 + id * 8 % 21) == 0 }
