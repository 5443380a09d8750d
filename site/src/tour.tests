import ./logbook { Entry }

// What the logbook says of each lesson, and the highest that it counted.
fn play_round(edit playing: Tour, edit world: World) -> List<(Entry, Int)> {
  var outcomes = List<(Entry, Int)>(), count = 0
  while outcomes.size < lessons.all.size {
    phase = playing.phase
    playing.step(edit world)
    world.step()
    if playing.phase == :during { count = max(count, world.reading.count) }
    if phase == :during and playing.phase == :after {
      outcomes.push(
        (world.logbook.entries.last() else panic("a cut is logged"), replace(edit count, 0))
      )
    }
  }

  outcomes
}

// The junctions' clocks drift, so each round meets them in a different order.
test "each lesson turns out as its captions say, round after round" {
  set_time_limit(5m)
  var world = World(), playing = Tour()
  for _ in 0..12 {
    [plain, split, triangle, poisoned, hurried, detour, held, numbered] =
      play_round(edit playing, edit world)[..] else panic("there are eight")
    expect plain.0.longest_loop == 2 and plain.1 == 15
    expect split.0.longest_loop == 0 and split.1 == 5
    expect triangle.0.longest_loop == 3 and triangle.1 == 15
    expect poisoned.0.longest_loop > 2 and poisoned.1 == 15
    expect hurried.1 == 15 and hurried.0.seconds() < poisoned.0.seconds()
    expect detour.0.longest_loop >= 2 and detour.1 < 15
    expect held.0.longest_loop == 0 and held.0.seconds() > 9
    expect numbered.0.longest_loop == 0 and numbered.1 == 5
  }
}

test "skipping in the middle of a count mends the bridge and paints the next island" {
  var world = World(), playing = Tour()
  for _ in 0..600 {
    playing.step(edit world)
    world.step()
  }

  expect world.is_cut(playing.lesson().bridge)
  playing.skip(edit world)
  expect not world.links().any(link => world.is_cut(link))
  expect Place.all.filter(place => world.mind_at(place).remedies.has(:split_horizon))
    == [:dune, :marram, :shingle, :point]
}

fn play_for(edit playing: Tour, edit world: World, ticks: Int) {
  for _ in 0..ticks {
    playing.step(edit world)
    world.step()
  }
}

test "split horizon shows no loop and no count, after Next in the middle of the first count" {
  var world = World(), playing = Tour()
  play_for(edit playing, edit world, each(17, 21, 23, 24, 25) * ticks_per_second)
  playing.skip(edit world)
  while playing.phase == :before { play_for(edit playing, edit world, 1) }
  while playing.number == 1 {
    expect world.network.loops().is_empty()
    expect Place.all.all(place => world.mind_at(place).route.distance is 0..=5 | 16)
    play_for(edit playing, edit world, 1)
  }

  expect world.logbook.entries.map(entry => (entry.remedies, entry.longest_loop))[1]
    == ([:split_horizon], 0)
}
