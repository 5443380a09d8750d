import ./announcement { no_way, ticks_per_second }
import ./network { Network }
import ./sample_webs { beliefs, chain, painted, run_for, triangle }

// What happens in the 90 seconds after the destination's only link is cut.
data Aftermath { longest_loop: Int = 0, highest_count: Int = 0, ticks_to_give_up: Int = 0 }

fn after_cut(take network: Network) -> Aftermath {
  var aftermath = Aftermath {}
  network.set_cut(0, 1, true)
  for tick in 1..=90 * ticks_per_second {
    for found in network.loops() {
      aftermath.longest_loop = max(aftermath.longest_loop, found.size)
    }

    if beliefs(network)[1..].filter(distance => distance < no_way).max() is some(highest) {
      aftermath.highest_count = max(aftermath.highest_count, highest)
      aftermath.ticks_to_give_up = tick
    }

    network.step()
  }

  aftermath
}

test "split horizon and poison reverse each keep a chain from looping or counting" {
  aftermath = after_cut(painted(chain, [each(Remedy.split_horizon, Remedy.poison_reverse)]))
  expect aftermath.longest_loop == 0 and aftermath.highest_count == 3
}

test "split horizon says nothing to the neighbor that it believes, and poison reverse lies to it" {
  expect painted(chain, [:split_horizon]).junctions[1].wire_from(2)?.heard is none
  expect painted(chain, [:poison_reverse]).junctions[1].wire_from(2)?.heard?.distance == no_way
  expect painted(chain, []).junctions[1].wire_from(2)?.heard?.distance == 2
}

test "a horizon changes nothing of what's said to the other neighbors" {
  network = painted(triangle, [each(Remedy.split_horizon, Remedy.poison_reverse)])
  expect network.junctions[2].wires.map(wire => (wire.from, wire.heard?.distance))
    == [(1, 1), (3, 2)]
}

test "split horizon doesn't stop a loop of three" {
  aftermath = after_cut(painted(triangle, [:split_horizon]))
  expect aftermath.longest_loop == 3 and aftermath.highest_count == 15
}

test "triggered updates count to infinity sooner, but still count" {
  (plain, triggered) =
    (after_cut(painted(chain, [])), after_cut(painted(chain, [:triggered_updates])))
  expect triggered.highest_count == 15
  expect triggered.ticks_to_give_up < plain.ticks_to_give_up * 2 / 3
}

test "a junction in hold-down believes nobody for nine seconds, even with a good way on offer" {
  var network = painted([(0, 1), (1, 2), (2, 0)], [:hold_down])
  network.set_cut(0, 1, true)
  for _ in 0..9 * ticks_per_second - 1 { network.step() }
  expect beliefs(network) == [0, no_way, 1]
  network.step()
  expect beliefs(network) == [0, 2, 1]
}

test "washing a hold-down off ends it at once" {
  var network = painted([(0, 1), (1, 2), (2, 0)], [:hold_down])
  network.set_cut(0, 1, true)
  network.set_remedies(1, Remedies {})
  expect beliefs(network) == [0, 2, 1]
}

test "hold-down and sequence numbers each keep a triangle from looping or counting" {
  aftermath = after_cut(painted(triangle, [each(Remedy.hold_down, Remedy.sequence_numbers)]))
  expect aftermath.longest_loop == 0 and aftermath.highest_count == 2
}

test "with sequence numbers, a longer way is taken once a newer number has come along it" {
  var network = painted([(0, 1), (1, 2), (2, 3), (3, 4), (4, 0)], [:sequence_numbers])
  run_for(edit network, 4)
  network.set_cut(0, 1, true)
  expect beliefs(network)[1] == no_way
  run_for(edit network, 15)
  expect beliefs(network) == [0, 4, 3, 2, 1]
}

// Junction 6 is six slow links from the destination, and seven quick ones.
test "sequence numbers keep a longer way, if the shorter one's news is always older" {
  var network = Network(13, 0)
  for id in 0..6 { network.link(id, id + 1, 190) }
  for (a, b) in [(0, 7), (7, 8), (8, 9), (9, 10), (10, 11), (11, 12), (12, 6)] {
    network.link(a, b, 50)
  }

  network.set_remedies(6, Remedies { checks_sequence_numbers: true })
  run_for(edit network, 600)
  expect network.junctions[6].wire_from(5)?.heard?.distance == 5 and beliefs(network)[6] == 7

  network.set_remedies(6, Remedies {})
  expect beliefs(network)[6] == 6
}

test "a restart ends a hold-down, and doesn't begin one" {
  var network = painted([(0, 1), (1, 2), (2, 0)], [:hold_down])
  network.set_cut(0, 1, true)
  for id in [1, 2] { network.restart(id) }
  expect network.junctions.all(junction => junction.mind.held_until is none)
  run_for(edit network, 6)
  expect beliefs(network) == [0, 2, 1]
}

test "a route that's lost in a restart is announced at once, but only with triggered updates" {
  is_triggered = each(false, true)
  var network = painted(chain, if is_triggered { [:triggered_updates] } else { [] })
  network.restart(1)
  for _ in 0..6 { network.step() }
  said = network.junctions[2].wires[0].pulses.first_where(pulse => pulse.sent_at == network.now)
  expect said?.distance == if is_triggered { no_way } else { none }
}

// Junction 2's claim is on its way when 1 restarts, and it's an echo of 1's own.
test "a restart starts no loop among sequence numbers, even if they're only painted afterward" {
  is_painted_first = each(false, true)
  var network = painted(chain, if is_painted_first { [:sequence_numbers] } else { [] })
  while network.junctions[1].wires[1].pulses.is_empty() { network.step() }
  network.set_cut(0, 1, true)
  network.restart(1)
  for _ in 0..30 { network.step() }
  expect network.junctions[1].wire_from(2)?.heard?.distance == 2
  expect network.loops() == if is_painted_first { [] } else { [[1, 2]] }

  for id in 0..4 {
    network.set_remedies(id, Remedies { checks_sequence_numbers: true })
  }

  expect network.loops().is_empty() and beliefs(network)[1] == no_way
}

test "with sequence numbers, a restarted junction takes its old way again as soon as it hears it" {
  var network = painted(chain, [:sequence_numbers])
  network.restart(1)
  while network.junctions[1].wire_from(0)?.heard is none { network.step() }
  expect beliefs(network)[1] == 1
}

test "poison reverse replaces split horizon, and leaves the other remedies" {
  remedies = Remedies {}.plus(:triggered_updates).plus(:split_horizon).plus(:poison_reverse)
  expect remedies == Remedies { horizon: :poisoned, triggers_updates: true }
}
