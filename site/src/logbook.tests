import ./chart { Link, Place }
import ./deed { Deed }
import ./test_helpers/playing { account, fresh, paint, play_to }
import ./test_helpers/samples { figures, idle_link, spit, spit_bridge, titles, tripod_bridge }
import ./timeline { Timeline }
import ./tools { Tool }
import ./world { World }

fn run_for(edit world: World, seconds: Int) {
  for _ in 0..seconds * ticks_per_second { world.step() }
}

test "the logbook shows what a remedy saves" {
  var world = World()
  world.apply(:cut(spit_bridge))
  run_for(edit world, 40)
  world.apply(:mend(spit_bridge))
  for place in spit { world.apply(:paint(place, :split_horizon)) }
  world.apply(:paint(:holly, :hold_down))
  run_for(edit world, 20)
  world.apply(:cut(spit_bridge))
  run_for(edit world, 40)

  [plain, remedied] = world.logbook.entries[..] else panic("there were two cuts")
  expect (plain.number, plain.cause.text(), plain.progress) == (1, "Cut Mill–Dune", :settled)
  expect 20 < plain.seconds() < 30 and plain.longest_loop == 2 and plain.remedies.is_empty()
  expect remedied.seconds() < 8 and remedied.longest_loop == 0
  expect remedied.remedies == [:split_horizon]
  expect plain.dropped > remedied.dropped * 3
  expect plain.dropped + remedied.dropped == world.traffic.post.dropped
}

test "one slash makes one entry, and mending too soon interrupts it" {
  var world = World()
  world.apply(:cut(spit_bridge))
  world.apply(:cut(tripod_bridge))
  run_for(edit world, 3)
  world.apply(:mend(spit_bridge))
  run_for(edit world, 40)
  expect world.logbook.entries.map(entry => (entry.cause.text(), entry.progress, entry.seconds()))
    == [("Cut 2 links", :interrupted, 3)]
}

fn cut_two_bridges(ticks_apart: Int) -> Timeline {
  var line = fresh()
  play_to(edit line, 15)
  line.act(:cut(spit_bridge))
  for _ in 0..ticks_apart { line.tick() }
  line.act(:cut(tripod_bridge))
  play_to(edit line, 60)
  line
}

test "two cuts share an entry if they're 0.9 seconds apart, and not if it's a whole second" {
  (close, apart) = (cut_two_bridges(54), cut_two_bridges(60))
  expect titles(close.present()) == ["Cut 2 links"] and figures(close.present()) == [(28, 3, 52)]
  expect titles(apart.present())
    == ["Cut Mill–Dune (interrupted)", "Cut Well–Anvil (began in earlier trouble)"]
  expect figures(apart.present()) == [(1, 2, 0), (27, 3, 52)]
  expect remedies_named(close) == [[]] and remedies_named(apart) == [[], []]
  expect account(close) == (569, 504, 13, 52) and account(apart) == account(close)
}

test "only the latest fifty entries are kept" {
  var book = Logbook()
  world = World()
  for _ in 0..60 { book.note(:restart(:dune), world.network, world.reading()) }
  expect book.entries.size == 50 and book.entries[0].number == 11
}

// ## Which entry a parcel is charged to

test "a harmless cut isn't charged with the parcels that an earlier one is still dropping" {
  var world = World()
  world.apply(:cut(spit_bridge))
  run_for(edit world, 26)
  world.apply(:cut(idle_link))
  run_for(edit world, 60)
  expect figures(world) == [(25, 2, 28), (0, 0, 0)]
  expect titles(world) == ["Cut Mill–Dune", "Cut Kettle–Ladle"]
}

test "parcels that are poured during a cut's trouble are charged to it, and later ones aren't" {
  var world = World()
  world.apply(:cut(spit_bridge))
  run_for(edit world, 5)
  for _ in 0..10 { world.apply(:pour(:point)) }
  run_for(edit world, 55)
  for _ in 0..30 { world.apply(:pour(:point)) }
  run_for(edit world, 30)
  expect world.traffic.post.dropped == 68 and figures(world) == [(25, 2, 38)]
}

// ## Entries that begin in earlier trouble

test "a cut that's made in another's trouble says so, before any other mark" {
  var world = World()
  world.apply(:cut(spit_bridge))
  run_for(edit world, 3)
  world.apply(:cut(idle_link))
  run_for(edit world, 10)
  expect titles(world)[1] == "Cut Kettle–Ladle (began in earlier trouble) (not settled yet)"
  run_for(edit world, 60)
  expect titles(world)
    == ["Cut Mill–Dune (interrupted)", "Cut Kettle–Ladle (began in earlier trouble)"]
  expect figures(world) == [(3, 2, 0), (22, 2, 28)]
}

test "a cut is marked if the news of a mend is still spreading, and not once it has spread" {
  (pause, title, cost) =
    each((1, "Cut Mill–Dune (began in earlier trouble)", 0), (20, "Cut Mill–Dune", 25))
  var world = World()
  world.apply(:cut(spit_bridge))
  run_for(edit world, 60)
  world.apply(:mend(spit_bridge))
  run_for(edit world, pause)
  world.apply(:cut(spit_bridge))
  run_for(edit world, 60)
  second = world.logbook.entries[1]
  expect (second.title(), second.seconds()) == (title, cost)
  if cost == 0 { expect second.dropped == 0 }
}

test "cuts that share an entry are judged by the first, and a move is judged though no tick passes" {
  var world = World()
  for link in [spit_bridge, idle_link] { world.apply(:cut(link)) }
  world.apply(:move_lighthouse(:tarn))
  for link in [tripod_bridge, Link { a: :kettle, b: :spout }] { world.apply(:cut(link)) }

  expect titles(world) == [
    "Cut 2 links (interrupted)",
    "Moved the lighthouse to Tarn (began in earlier trouble) (interrupted)",
    "Cut 2 links (began in earlier trouble) (not settled yet)",
  ]
}

// ## The remedies that an entry names

fn remedies_named(line: Timeline) -> List<List<Remedy>> {
  line.present().logbook.entries.map(entry => entry.remedies)
}

test "a remedy that keeps its own junction right is named, for a cut and for a restart" {
  (edit_made, place, remedy, costs) = each(
    (
      Deed.cut(Link { a: :marram, b: :shingle }),
      Place.shingle,
      Remedy.hold_down,
      [(15, 2, 7), (1, 0, 1)],
    ),
    (Deed.restart(:kettle), Place.spout, Remedy.split_horizon, [(1, 2, 0), (1, 0, 0)]),
  )
  var line = fresh()
  play_to(edit line, 20)
  line.act(edit_made)
  play_to(edit line, 60)
  expect line.try_again(1) == :full
  paint(edit line, [place], Tool.from_name(remedy.name) else panic("each has a brush"))
  play_to(edit line, 60)
  expect figures(line.present()) == costs and remedies_named(line) == [[], [remedy]]
}

test "a remedy on the cut's near end is named, but not one far away or one that's painted later" {
  var line = fresh()
  paint(edit line, [:teasel], :hold_down)
  paint(edit line, [:mill], :sequence_numbers)
  play_to(edit line, 15)
  line.act(:cut(spit_bridge))
  play_to(edit line, 60)
  expect remedies_named(line) == [[:sequence_numbers]] and figures(line.present()) == [(27, 2, 23)]

  before = copy line.present().logbook.entries
  paint(edit line, [:dune], :split_horizon)
  play_to(edit line, 65)
  expect line.present().logbook.entries == before
}

// ## A new chart

test "the fifty entries that are kept may come from many charts" {
  var world = World()
  for _ in 0..30 {
    for place in [Place.tarn, :point] { world.apply(:move_lighthouse(place)) }
    world = world.started_over()
  }

  expect world.logbook.entries.map(entry => entry.number) == List.filled_by(50, at => at + 11)
  expect world.network == World().network and world.traffic.post == World().traffic.post
}
