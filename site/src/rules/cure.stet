// Why sequence numbers are a cure, where the other remedies only help. A junction that has them
// only points to a neighbor whose record beats its own, and records can't get better all the way
// round a circle. This module is all proof.
import ./announcement { Announcement, JunctionId, Standing, no_way }
import ./junction { Junction }
import ./loops { Loop }
import ./wire { Wire }

// However stale a claim is, it's no better than the record of the junction that made it.
pub spec fn claims_are_within_records(junctions: [Junction]) -> Bool {
  every junction in junctions {
    every wire in junction.wires {
      wire.from < junctions.size and carries_no_better(wire, junctions[wire.from].mind.record)
    }
  }
}

spec fn carries_no_better(wire: Wire, record: Standing) -> Bool {
  (every pulse in wire.pulses { is_within(pulse, record) })
    and if wire.heard is some(heard) { is_within(heard, record) }
}

spec fn is_within(said: Announcement, record: Standing) -> Bool {
  said.distance == no_way or not said.standing().beats(record)
}

pub spec fn is_protected(junctions: [Junction], id: JunctionId) -> Bool {
  id < junctions.size and junctions[id].mind.remedies.checks_sequence_numbers
}

// Only a newer announcement talks a junction that has sequence numbers into a longer way than it
// had at any earlier time, even if it has had no way in between. Network proves the first
// `require`.
pub proof fn a_longer_way_is_newer(earlier: Junction, later: Junction) {
  require not earlier.mind.record.beats(later.mind.record)
  require later.mind.remedies.checks_sequence_numbers
  require earlier.mind.route.distance < later.mind.route.distance < no_way
  claim any wire in later.wires {
    later.mind.route.via == wire.from
      and wire.heard is some(heard)
      and heard.sequence_number > earlier.mind.route.sequence_number
  }
}

pub proof fn some_member_is_unprotected(
  junctions: [Junction],
  directions: [JunctionId?],
  members: Loop,
) {
  require claims_are_within_records(junctions) and loops.is_cycle(directions, members)
  require directions.size == junctions.size
  require every id, junction in junctions { directions[id] == junction.mind.route.via }
  claim any id in members { not is_protected(junctions, id) }

  if every id in members { is_protected(junctions, id) } {
    records_improve(junctions, members, members.size - 1)
    points_to_a_better_record(junctions, members[members.size - 1], members[0])
  }
}

proof fn records_improve(junctions: [Junction], path: [JunctionId], last: Size) {
  require claims_are_within_records(junctions) and last < path.size
  require every id in path { is_protected(junctions, id) }
  require every at in 1..path.size { junctions[path[at - 1]].mind.route.via == path[at] }
  claim not junctions[path[0]].mind.record.beats(junctions[path[last]].mind.record)

  if last > 0 {
    records_improve(junctions, path, last - 1)
    points_to_a_better_record(junctions, path[last - 1], path[last])
  }
}

proof fn points_to_a_better_record(junctions: [Junction], id: JunctionId, next: JunctionId) {
  require claims_are_within_records(junctions) and is_protected(junctions, id)
  require junctions[id].mind.route.via == next
  claim next < junctions.size and junctions[next].mind.record.beats(junctions[id].mind.record)
}
