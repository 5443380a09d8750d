import ./announcement { no_way, ticks_per_second }
import ./remedies { Remedy }
import ./sample_webs { beliefs, chain, painted, run_for, settled, web }

test "nobody knows the way until word of it has had time to arrive" {
  var network = web(chain)

  // The destination first speaks at tick 110, and a link takes 30 ticks to cross.
  for _ in 0..139 { network.step() }
  expect beliefs(network) == [0, no_way, no_way, no_way]
  network.step()
  expect beliefs(network) == [0, 1, no_way, no_way]
}

test "each junction comes to believe the neighbor with the shortest way" {
  network = settled([(0, 1), (1, 2), (2, 3), (3, 4), (4, 0)])
  expect beliefs(network) == [0, 1, 2, 2, 1]
  expect network.junctions.map(junction => junction.mind.route.via) == [none, 0, 1, 4, 0]
}

test "a tie doesn't move a route" {
  var network = web([(0, 1), (0, 2), (3, 1), (3, 2)])
  network.set_cut(3, 1, true)
  run_for(edit network, 10)
  network.set_cut(3, 1, false)
  run_for(edit network, 10)
  expect network.junctions[3].mind.route.via == 2
}

test "after a cut, stale claims prop each other up and count to infinity" {
  var network = settled(chain)
  network.set_cut(0, 1, true)
  var counted: List<Int> = [network.junctions[1].mind.route.distance]
  for _ in 0..30 * ticks_per_second {
    network.step()
    distance = network.junctions[1].mind.route.distance
    if counted.last() != distance { counted.push(distance) }
  }

  expect counted == [3, 5, 7, 9, 11, 13, 15, no_way]
  expect beliefs(network) == [0, no_way, no_way, no_way]
}

test "a cut leaves two neighbors pointing at each other, until they have counted to infinity" {
  var network = settled(chain)
  expect network.loops().is_empty()
  network.set_cut(0, 1, true)
  expect network.loops() == [[1, 2]]
  run_for(edit network, 30)
  expect network.loops().is_empty()
}

test "a cut silences both directions of its link, whichever end is named first, and no other link" {
  var network = settled(chain)
  (a, b) = each((1, 2), (2, 1))
  network.set_cut(a, b, true)
  run_for(edit network, 5)
  expect network.junctions.map(junction => junction.wires.map(wire => wire.heard is none))
    == [[false], [false, true], [true, false], [false]]
}

test "a mended link is used again" {
  var network = settled(chain)
  network.set_cut(0, 1, true)
  run_for(edit network, 30)
  network.set_cut(1, 0, false)
  run_for(edit network, 10)
  expect beliefs(network) == [0, 1, 2, 3]
}

test "the old destination chooses at once from what it has heard, under its own remedies" {
  (chosen, expected) = each(
    (List<Remedy>(), 2),
    ([:split_horizon], no_way),
    ([:hold_down], no_way),
    ([:sequence_numbers], no_way),
  )
  var network = painted(chain, chosen)
  network.move_destination(3)
  expect beliefs(network) == [expected, 1, 2, 0]
  expect network.loops() == if expected == 2 { [[0, 1]] } else { [] }
}

test "the routes turn round when the destination moves" {
  var network = settled(chain)
  network.move_destination(3)
  run_for(edit network, 20)
  expect beliefs(network) == [3, 2, 1, 0]
}

// ## Restarting

test "a restarted junction forgets what it heard, and learns from what was already on its way" {
  var network = settled(chain)
  while network.junctions[1].wires[0].pulses.is_empty() { network.step() }
  network.restart(1)
  expect beliefs(network) == [0, no_way, 2, 3]
  expect network.junctions[1].wires.all(wire => wire.heard is none)
  expect network.junctions[2].wire_from(1)?.heard?.distance == 1

  for _ in 0..29 { network.step() }
  expect beliefs(network)[1] != 1
  network.step()
  expect beliefs(network)[1] == 1
}

test "what a junction said just before its restart still arrives" {
  var network = settled(chain)
  while network.junctions[2].wires[0].pulses.is_empty() { network.step() }
  said = network.junctions[2].wires[0].pulses[0]
  network.restart(1)
  for _ in 0..30 { network.step() }
  expect network.junctions[2].wire_from(1)?.heard == said and said.distance == 1
}

test "a restart leaves the destination its 0, and a cut link cut" {
  var network = settled([(0, 1), (1, 2), (2, 0)])
  network.set_cut(0, 1, true)
  network.restart(0)
  expect beliefs(network) == [0, 2, 1] and network.is_cut(0, 1) and not network.is_cut(0, 2)
  expect not network.junctions[0].has_anything_to_forget()
}
