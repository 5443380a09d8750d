import ./remedies { Remedies, Remedy }
import ./sample_webs { beliefs, chain, run_for, settled, web }

fn is_settled(network: Network) -> Bool {
  true_distances(network).map(truth => Int(right_distance(truth))) == beliefs(network)
}

test "true distances go round a cut, and there's none beyond one" {
  var network = web([(0, 1), (1, 2), (2, 3), (3, 0), (3, 4)])
  expect true_distances(network) == [0, 1, 2, 1, 2]
  network.set_cut(0, 1, true)
  network.set_cut(3, 4, true)
  expect true_distances(network) == [0, 3, 2, 1, none]
}

test "a junction sixteen hops away is right to know of no way, unlike one that's fifteen away" {
  var network = web(List.filled_by(17, id => (id, id + 1)))
  run_for(edit network, 60)
  expect beliefs(network)[14..] == [14, 15, no_way, no_way]
  expect is_settled(network) and true_distances(network)[14..] == [14, 15, 16, 17]
}

test "routes lean on nothing from a cut until the count ends" {
  var network = settled(chain)
  expect footing(network, 3) == :sound and is_settled(network)
  network.set_cut(0, 1, true)
  expect footing(network, 3) == :leaning and not is_settled(network)
  run_for(edit network, 30)
  expect footing(network, 3) == :no_route and is_settled(network)
  expect footing(network, 0) == :sound
}

test "a route that leads to a junction with no way leans on nothing" {
  var network = settled(chain)
  network.set_remedies(1, Remedies { holds_down: true })
  network.set_cut(0, 1, true)
  expect (footing(network, 1), footing(network, 2)) == (:no_route, :leaning)
}

test "a claim that split horizon hasn't taken back is out of date until it's forgotten" {
  var network = settled(chain)
  expect is_up_to_date(network)
  network.set_remedies(2, Remedies { horizon: :split })
  run_for(edit network, 4)
  expect is_settled(network) and not is_up_to_date(network)
  run_for(edit network, 4)
  expect is_up_to_date(network)

  // With the remedy washed off, it's the silence that's out of date.
  network.set_remedies(2, Remedies {})
  expect not is_up_to_date(network)
}

test "a claim that's still on its way can be out of date" {
  var network = settled(chain)
  network.set_remedies(2, Remedies { horizon: :poisoned })
  while not network.junctions[1].wires[1].pulses.any(pulse => pulse.distance == no_way) {
    network.step()
  }

  network.set_remedies(2, Remedies {})
  expect network.junctions[1].wire_from(2)?.heard?.distance == 2 and not is_up_to_date(network)
}

type SmallId = Int where 0 <= it < 6

type Meddling =
  | link(SmallId, SmallId)
  | cut(SmallId, SmallId)
  | mend(SmallId, SmallId)
  | paint(SmallId, Remedy)
  | wash(SmallId)
  | move_destination(SmallId)
  | restart(SmallId)
  | wait(u8)

fn meddle(edit network: Network, meddling: Meddling) {
  match meddling {
    :link(a, b) => network.link(a, b, 20 + a * 9)
    :cut(a, b) => network.set_cut(a, b, true)
    :mend(a, b) => network.set_cut(a, b, false)
    :paint(id, remedy) => network.set_remedies(id, network.junctions[id].mind.remedies.plus(remedy))
    :wash(id) => network.set_remedies(id, Remedies {})
    :move_destination(id) => network.move_destination(id)
    :restart(id) => network.restart(id)
    :wait(ticks) => for _ in 0..ticks { network.step() }
  }
}

fn check_recovery(meddlings: [Meddling]) {
  var network = settled([(0, 1), (1, 2), (2, 3), (3, 1), (3, 4), (4, 5), (5, 2)])
  for meddling in meddlings { meddle(edit network, meddling) }

  // A tie can hide a stale claim behind a right distance, so it waits for the claims too.
  var quiet_ticks = 0
  for _ in 0..240 * 60 {
    network.step()
    quiet_ticks = if is_settled(network) and is_up_to_date(network) { quiet_ticks + 1 } else { 0 }
    if quiet_ticks == 600 { break }
  }

  expect quiet_ticks == 600
}

test "whatever is done to a network, it learns the truth once it's left alone" (
  meddlings: [Meddling],
) {
  set_time_limit(2m)
  check_recovery(meddlings)
}

test "it does so even if one stale claim is followed by another, while the distances look right" {
  check_recovery([
    :move_destination(2), :paint(0, :split_horizon), :paint(1, :triggered_updates),
    :paint(1, :split_horizon),
  ])
  check_recovery([
    :wait(39), :link(3, 5), :wait(50), :paint(5, :split_horizon), :wait(3), :cut(2, 1),
  ])
}
