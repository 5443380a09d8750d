// Finds the circles in the junctions' directions. No junction can see one, but the viewer can.
import ./announcement { JunctionId }

// The junctions of a loop, in the order that a parcel meets them.
pub type Loop = List<JunctionId>

// Each member points to the next, the last points to the first, and none is listed twice.
// `directions` has the neighbor that each junction hands parcels to.
pub spec fn is_cycle(directions: [JunctionId?], members: [JunctionId]) -> Bool {
  is_path(directions, members)
    and directions.get(members[members.size - 1]) == some(some(members[0]))
}

spec fn is_path(directions: [JunctionId?], members: [JunctionId]) -> Bool {
  members.size > 0
    and (every at in 1..members.size { directions.get(members[at - 1]) == some(some(members[at])) })
    and every later in 0..members.size {
      every earlier in 0..later { members[earlier] != members[later] }
    }
}

// Every loop is a true cycle, and wherever a cycle starts, that junction is in one of the loops.
pub spec fn are_the_cycles(directions: [JunctionId?], loops: [Loop]) -> Bool {
  (every found in loops { is_cycle(directions, found) }) and every cycle: Loop {
    if is_cycle(directions, cycle) { is_listed(loops, cycle[0]) }
  }
}

spec fn is_listed(loops: [Loop], id: JunctionId) -> Bool {
  any found in loops { found.has(id) }
}

pub fn is_marked(loops: [Loop], id: JunctionId) -> Bool { loops.any(found => found.has(id)) }

pub fn find(directions: [JunctionId?]) -> List<Loop> {
  claim are_the_cycles(directions, result)

  var loops = List<Loop>()
  for start in 0..directions.size {
    invariant every cycle: Loop {
      if is_cycle(directions, cycle) and cycle[0] < start { is_listed(loops, cycle[0]) }
    }

    if is_marked(loops, start) { continue }
    if loop_from(directions, start) is some(found) { loops.push(found) }
  }

  loops
}

// Follows the directions until they end or repeat. It's only a loop if they come back to the start.
fn loop_from(directions: [JunctionId?], start: JunctionId) -> Loop? {
  claim match result {
    some(found) => is_cycle(directions, found) and found[0] == start
    none => every cycle: Loop {
      if is_cycle(directions, cycle) { cycle[0] != start }
    }
  }

  var path: Loop = [start]
  loop {
    // The path follows the directions, so any cycle from the start has to begin with it.
    invariant is_path(directions, path) and path[0] == start
    invariant every cycle: Loop {
      if is_cycle(directions, cycle) and cycle[0] == start {
        path.size <= cycle.size and every at in 0..path.size { path[at] == cycle[at] }
      }
    }

    next = try try directions.get(path[path.size - 1])
    if next == start { return path }
    if path.has(next) { return none }
    path.push(next)
  }
}
