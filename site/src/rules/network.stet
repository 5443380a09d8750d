// The whole web of junctions, which all look for the way to one destination.
import ./announcement { JunctionId, Tick }
import ./cure
import ./hearsay
import ./junction { Junction }
import ./loops { Loop }
import ./remedies { Remedies }
import ./wire { Length }
import ./wiring

pub type Network {
  pub readonly junctions: List<Junction>,
  pub readonly destination: JunctionId,
  pub readonly now: Tick = 0,
}
  claim @destination < @junctions.size
  // At every moment, the destination believes that it's no distance away, and nobody else does.
  claim every id, junction in @junctions {
    (junction.mind.route.distance == 0) == (id == @destination)
  }
  // The destination is never holding down.
  claim @junctions[@destination].mind.held_until is none
  claim has_known_neighbors(@junctions)
  claim wiring.is_two_way(@junctions)
  claim cure.claims_are_within_records(@junctions)
  // A junction only ever hears what a neighbor said, once that has crossed the link between them.
  claim every method {
    hearsay.invents_nothing((old self).junctions, @junctions, @now)
  }
  // No announcement is hurried across by anything but a tick, and the destination never strays.
  claim every method except [step] { @now == (old self).now }
  claim every method except [move_destination] { @destination == (old self).destination }
  // A record is the best that its junction has ever had.
  claim every method {
    every id, before in (old self).junctions {
      not before.mind.record.beats(@junctions[id].mind.record)
    }
  }
  // A remedy only comes or goes when it's painted or washed off.
  claim every method except [set_remedies] {
    every id, before in (old self).junctions {
      @junctions[id].mind.remedies == before.mind.remedies
    }
  }
  // Links only change when they're built, cut or mended.
  claim every method except [set_cut] {
    every id, before in (old self).junctions { wiring.keeps_cuts(before, @junctions[id]) }
  }
  claim every method except [link] {
    every id, before in (old self).junctions { @junctions[id].wires.size == before.wires.size }
  }

spec fn has_known_neighbors(junctions: [Junction]) -> Bool {
  every junction in junctions {
    every wire in junction.wires { wire.from < junctions.size }
  }
}

pub fn Network.new(junction_count: Size, destination: JunctionId) -> Network {
  require destination < junction_count
  claim every junction in result.junctions { junction.wires.is_empty() }

  var junctions = List.filled(junction_count, Junction())
  junctions[destination].set_destination(true, 0)
  Network { junctions, destination }
}

// The neighbor that each junction hands its parcels to.
pub fn Network.directions(self) -> List<JunctionId?> {
  claim result.size == @junctions.size
  claim every id, junction in @junctions { result[id] == junction.mind.route.via }

  @junctions.map(junction => junction.mind.route.via)
}

// These are worked out whenever they're asked for, so they're never out of date.
pub fn Network.loops(self) -> List<Loop> {
  claim loops.are_the_cycles(@directions(), result) and loops.are_apart(result)

  // No loop is ever made only of junctions that have sequence numbers, whenever they were painted.
  claim every found in result {
    any id in found { not cure.is_protected(@junctions, id) }
  }

  marked = loops.find(@directions())
  prove every found in marked {
    any id in found { not cure.is_protected(@junctions, id) }
  } by {
    cure.some_member_is_unprotected(@junctions, @directions(), found)
  }

  marked
}

pub fn Network.has_link(self, a: JunctionId, b: JunctionId) -> Bool {
  claim result == any wire in @junctions[a].wires { wire.from == b }

  @junctions[a].wire_from(b) is not none
}

pub fn Network.is_cut(self, a: JunctionId, b: JunctionId) -> Bool {
  claim result == wiring.has_cut(@junctions, a, b)

  @junctions[a].wire_from(b)?.is_cut == true
}

// No junction ever points across a cut, from either side of it, or to one that it has no link to.
pub proof fn directions_follow_whole_links(network: Network, id: JunctionId, next: JunctionId) {
  require id < network.junctions.size and network.junctions[id].mind.route.via == next
  claim next != id and next < network.junctions.size and network.has_link(id, next)
  claim not network.is_cut(id, next) and not network.is_cut(next, id)
}

// Two junctions have at most one link, and none is linked to itself.
pub fn Network.link(edit self, a: JunctionId, b: JunctionId, length: Length) {
  claim if a != b { @has_link(a, b) and @has_link(b, a) }
  claim if a != b { @is_cut(a, b) == old @is_cut(a, b) }
  claim every id, before in old @junctions {
    if id != a and id != b { @junctions[id] == before }
  }

  claim every id, before in old @junctions {
    every at, was in before.wires { @junctions[id].wires[at] == was }
  }

  if a == b or @has_link(a, b) { return }
  @junctions[a].connect(b, length)
  @junctions[b].connect(a, length)
}

// A cut closes both directions, and mending opens both.
pub fn Network.set_cut(edit self, a: JunctionId, b: JunctionId, is_cut: Bool) {
  claim if old @has_link(a, b) { @is_cut(a, b) == is_cut and @is_cut(b, a) == is_cut }

  // No other link is touched, and nobody but its two ends chooses again.
  claim wiring.sets_one_cut((old @junctions)[a], @junctions[a], b, is_cut)
  claim wiring.sets_one_cut((old @junctions)[b], @junctions[b], a, is_cut)
  claim every id, before in old @junctions {
    if id != a and id != b { @junctions[id] == before }
  }

  @junctions[a].set_cut(b, is_cut, @now)
  @junctions[b].set_cut(a, is_cut, @now)
}

pub fn Network.set_remedies(edit self, id: JunctionId, remedies: Remedies) {
  claim @junctions[id].mind.remedies == remedies
    and @junctions[id].wires == (old @junctions)[id].wires
  claim every other, before in old @junctions {
    if other != id { @junctions[other] == before }
  }

  @junctions[id].set_remedies(remedies, @now)
}

// The two junctions concerned notice at once. The others have to be told.
pub fn Network.move_destination(edit self, to: JunctionId) {
  require to < @junctions.size
  claim @destination == to and @now == old @now

  // Nothing is said, heard or forgotten, no remedy changes, and nobody else chooses again.
  claim every id, before in old @junctions {
    @junctions[id].wires == before.wires
      and @junctions[id].mind.remedies == before.mind.remedies
      and if id != to and id != old @destination { @junctions[id] == before }
  }

  if to == @destination { return }
  @junctions[@destination].set_destination(false, @now)
  @junctions[to].set_destination(true, @now)
  @destination = to
}

// Its neighbors aren't told, so they keep what it said, and what it has sent them still arrives.
pub fn Network.restart(edit self, id: JunctionId) {
  claim hearsay.starts_afresh((old @junctions)[id], @junctions[id])
  claim every other, before in old @junctions {
    if other != id { @junctions[other] == before }
  }

  @junctions[id].restart(@now)
}

pub fn Network.step(edit self) {
  claim @now == old @now + 1
  claim every id, before in old @junctions { hearsay.loses_nothing(before, @junctions[id], @now) }

  @now += 1
  listen_all(edit @junctions, @destination, @now)
  speak_all(edit @junctions, @now)
}

fn listen_all(edit junctions: [Junction], destination: JunctionId, now: Tick) {
  claim every id in 0..junctions.size {
    hearsay.gains_only_arrivals((old junctions)[id], junctions[id], now)
  }

  claim every id in 0..junctions.size {
    hearsay.loses_nothing((old junctions)[id], junctions[id], now)
  }

  claim every id in 0..junctions.size { junctions[id].mind.is_destination() == (id == destination) }
  claim every id in 0..junctions.size { wiring.keeps_cuts((old junctions)[id], junctions[id]) }

  for id in 0..junctions.size { junctions[id].listen(now, id == destination) }
}

fn speak_all(edit junctions: [Junction], now: Tick) {
  proved require has_known_neighbors(junctions)
  spec minds_before = old junctions.map(junction => junction.mind)
  claim every id in 0..junctions.size {
    hearsay.gains_only_speech((old junctions)[id], junctions[id], id, minds_before, now)
  }

  claim every id in 0..junctions.size { wiring.keeps_cuts((old junctions)[id], junctions[id]) }

  minds = junctions.map(junction => junction.mind)
  for id in 0..junctions.size { junctions[id].carry(id, minds, now) }
}
