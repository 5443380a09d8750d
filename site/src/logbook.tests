import ./chart { Link, Place }
import ./world { World }

const bridge = Link { a: :mill, b: :dune }

// No route uses this link, so cutting it costs nothing.
const idle_link = Link { a: :kettle, b: :ladle }

fn run_for(edit world: World, seconds: Int) {
  for _ in 0..seconds * ticks_per_second { world.step() }
}

test "the logbook shows what a remedy saves" {
  var world = World()
  world.set_cut(bridge, true)
  run_for(edit world, 40)
  world.set_cut(bridge, false)
  for place in Place.all.filter(place => place.island == :spit) {
    world.paint(place, :split_horizon)
  }

  world.paint(:holly, :hold_down)
  run_for(edit world, 20)
  world.set_cut(bridge, true)
  run_for(edit world, 40)

  [plain, remedied] = world.logbook.entries[..] else panic("there were two cuts")
  expect (plain.number, plain.cause, plain.progress) == (1, "Cut Mill–Dune", :settled)
  expect 20 < plain.seconds() < 30 and plain.longest_loop == 2 and plain.remedies.is_empty()
  expect remedied.seconds() < 8 and remedied.longest_loop == 0
  expect remedied.remedies == [:split_horizon]
  expect plain.dropped > remedied.dropped * 3
  expect plain.dropped + remedied.dropped == world.traffic.post.dropped
}

test "one slash makes one entry, and mending too soon interrupts it" {
  var world = World()
  world.set_cut(bridge, true)
  world.set_cut(Link { a: :well, b: :anvil }, true)
  run_for(edit world, 3)
  world.set_cut(bridge, false)
  run_for(edit world, 40)
  expect world.logbook.entries.map(entry => (entry.cause, entry.progress, entry.seconds()))
    == [("Cut 2 links", :interrupted, 3)]
}

test "only the latest fifty entries are kept" {
  var book = Logbook()
  for now in 0..60 { book.begin("Moved", now) }
  expect book.entries.size == 50 and book.entries[0].number == 11
}

// ## Which entry a parcel is charged to

// Each entry's seconds, longest loop and parcels, oldest first.
fn figures(world: World) -> List<(Int, Int, Int)> {
  world.logbook.entries.map(entry => (entry.seconds(), entry.longest_loop, entry.dropped))
}

test "a harmless cut isn't charged with the parcels that an earlier one is still dropping" {
  var world = World()
  world.set_cut(bridge, true)
  run_for(edit world, 26)
  world.set_cut(idle_link, true)
  run_for(edit world, 60)
  expect figures(world) == [(25, 2, 28), (0, 0, 0)]
}

test "parcels that are poured during a cut's trouble are charged to it, and later ones aren't" {
  var world = World()
  world.set_cut(bridge, true)
  run_for(edit world, 5)
  for _ in 0..10 { world.send_parcel(:point) }
  run_for(edit world, 55)
  for _ in 0..30 { world.send_parcel(:point) }
  run_for(edit world, 30)
  expect world.traffic.post.dropped == 68 and figures(world) == [(25, 2, 38)]
}
