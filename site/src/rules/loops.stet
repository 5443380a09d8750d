// Finds the circles in the junctions' directions. No junction can see one, but the viewer can.
import ./announcement { JunctionId }

// The junctions of a loop, in the order that a parcel meets them.
pub type Loop = List<JunctionId>

// From a junction to the one that it points to.
pub type Step = (JunctionId, JunctionId)

// Each member points to the next, the last points to the first, and none is listed twice.
// `directions` has the neighbor that each junction hands parcels to.
pub spec fn is_cycle(directions: [JunctionId?], members: [JunctionId]) -> Bool {
  is_path(directions, members)
    and directions.get(members[members.size - 1]) == some(some(members[0]))
}

spec fn is_path(directions: [JunctionId?], members: [JunctionId]) -> Bool {
  members.size > 0
    and (every at in 1..members.size { directions.get(members[at - 1]) == some(some(members[at])) })
    and every later in 0..members.size {
      every earlier in 0..later { members[earlier] != members[later] }
    }
}

// Every loop is a true cycle, and wherever a cycle starts, that junction is in one of the loops.
pub spec fn are_the_cycles(directions: [JunctionId?], loops: [Loop]) -> Bool {
  (every found in loops { is_cycle(directions, found) }) and every cycle: Loop {
    if is_cycle(directions, cycle) { is_listed(loops, cycle[0]) }
  }
}

spec fn is_listed(loops: [Loop], id: JunctionId) -> Bool {
  any found in loops { found.has(id) }
}

// No junction is in two of the loops, so none is counted or drawn twice.
pub spec fn are_apart(loops: [Loop]) -> Bool {
  every later in 0..loops.size {
    every earlier in 0..later {
      every id in loops[later] { not loops[earlier].has(id) }
    }
  }
}

pub fn is_marked(loops: [Loop], id: JunctionId) -> Bool {
  claim result == is_listed(loops, id)

  loops.any(found => found.has(id))
}

pub fn find(directions: [JunctionId?]) -> List<Loop> {
  claim are_the_cycles(directions, result) and are_apart(result)

  var loops = List<Loop>()
  for start in 0..directions.size {
    invariant are_apart(loops)
    invariant every cycle: Loop {
      if is_cycle(directions, cycle) and cycle[0] < start { is_listed(loops, cycle[0]) }
    }

    if is_marked(loops, start) { continue }
    found = loop_from(directions, start) else continue
    prove every earlier in loops {
      every at in 0..found.size { not earlier.has(found[at]) }
    } by {
      leads_back(directions, found, at, earlier)
    }

    loops.push(found)
  }

  loops
}

// There's no way out of a cycle, so one that has any member of another has its first member too.
proof fn leads_back(
  directions: [JunctionId?],
  members: [JunctionId],
  at: Size,
  other: [JunctionId],
) {
  require is_cycle(directions, members) and is_cycle(directions, other) and at < members.size
  claim if other.has(members[at]) { other.has(members[0]) }

  if at + 1 < members.size { leads_back(directions, members, at + 1, other) }
}

// Follows the directions until they end or repeat. It's only a loop if they come back to the start.
fn loop_from(directions: [JunctionId?], start: JunctionId) -> Loop? {
  claim match result {
    some(found) => is_cycle(directions, found) and found[0] == start
    none => every cycle: Loop {
      if is_cycle(directions, cycle) { cycle[0] != start }
    }
  }

  var path: Loop = [start]
  loop {
    // The path follows the directions, so any cycle from the start has to begin with it.
    invariant is_path(directions, path) and path[0] == start
    invariant every cycle: Loop {
      if is_cycle(directions, cycle) and cycle[0] == start {
        path.size <= cycle.size and every at in 0..path.size { path[at] == cycle[at] }
      }
    }

    next = try try directions.get(path[path.size - 1])
    if next == start { return path }
    if path.has(next) { return none }
    path.push(next)
  }
}

// ## What's marked

// Each step is the direction of a junction that's on a true cycle, and wherever a cycle starts,
// that junction has a step.
pub spec fn are_the_steps_of_cycles(directions: [JunctionId?], steps: [Step]) -> Bool {
  (every step in steps { is_on_a_cycle(directions, step) }) and every cycle: Loop {
    if is_cycle(directions, cycle) {
      any step in steps { step.0 == cycle[0] }
    }
  }
}

spec fn is_on_a_cycle(directions: [JunctionId?], step: Step) -> Bool {
  directions.get(step.0) == some(some(step.1))
    and any cycle: Loop { is_cycle(directions, cycle) and cycle.has(step.0) }
}

// The steps of a loop, the last of which leads back to its first member.
pub fn steps_of(members: Loop) -> List<Step> {
  claim result.size == members.size
  claim every at, id in members { result[at] == (id, members.get(at + 1) else members[0]) }

  List.filled_by(members.size, at => (members[at], members[(at + 1) % members.size]))
}

pub fn all_steps(directions: [JunctionId?]) -> List<Step> {
  claim are_the_steps_of_cycles(directions, result)

  loops = find(directions)
  var steps = List<Step>()
  for done, members in loops {
    invariant every found in loops[..done] {
      every id in found {
        any step in steps { step.0 == id }
      }
    }

    invariant every step in steps { is_on_a_cycle(directions, step) }

    steps.extend(steps_of(members))
  }

  steps
}
