// What a restart does on the whole chart, to the beliefs, the stops and the logbook.
import ./chart { Link, Place }
import ./notices
import ./test_helpers/playing { account, distances, fresh, paint, play_to, step_on, stop_shown }
import ./test_helpers/samples { figures, idle_link, spit, spit_bridge, testimony_of, titles }
import ./world { World }

test "a restart starts a loop, which split horizon prevents when it's tried again" {
  var line = fresh()
  play_to(edit line, 20)
  line.act(:restart(:dune))
  expect testimony_of(line.shown(), :dune)
    == ["It knows of no way.", "Mill is silent", "Marram is silent"]
  expect distances(line, [:marram]) == [3] and account(line) == (208, 189, 19, 0)
  expect stop_shown(line) == ("20.00", ["Dune: was 2 by Mill, now no way"])
  expect step_on(edit line) == ("20.52", ["Dune: was no way, now 4 by Marram"])
  expect line.shown().network.loops() == [[Place.dune.id(), Place.marram.id()]]
  expect step_on(edit line) == ("20.95", ["Marram: was 3 by Dune, now 5 by Shingle"])
  expect step_on(edit line) == ("21.73", ["Dune: was 4 by Marram, now 2 by Mill"])
  play_to(edit line, 40)
  expect distances(line, spit) == [2, 3, 4, 5] and account(line) == (407, 387, 20, 0)
  expect titles(line.present()) == ["Restarted Dune"] and figures(line.present()) == [(5, 2, 0)]

  expect line.try_again(1) == :full
  paint(edit line, spit, :split_horizon)
  expect notices.announcement(line) == "Restart Dune comes in 10 seconds"
  play_to(edit line, 40)
  expect figures(line.present()) == [(5, 2, 0), (5, 0, 0)] and account(line) == (405, 385, 20, 0)
}

test "a restart puts a loop out, and the loop comes back" {
  var line = fresh()
  play_to(edit line, 15)
  line.act(:cut(spit_bridge))
  play_to(edit line, 30)
  line.act(:restart(:marram))
  expect line.shown().network.loops().is_empty() and distances(line, spit) == [10, 16, 10, 11]
  expect step_on(edit line) == ("31.23", ["Marram: was no way, now 11 by Shingle"])
  expect line.shown().network.loops() == [[Place.marram.id(), Place.shingle.id()]]
  play_to(edit line, 60)
  expect titles(line.present())
    == ["Cut Mill–Dune (interrupted)", "Restarted Marram (began in earlier trouble)"]
  expect figures(line.present()) == [(15, 2, 4), (12, 2, 19)]
    and account(line) == (595, 556, 16, 23)
}

test "a junction that's restarted out of its hold-down believes the next claim that comes" {
  var line = fresh()
  paint(edit line, [:dune], :hold_down)
  play_to(edit line, 15)
  line.act(:cut(spit_bridge))
  play_to(edit line, 17)
  expect testimony_of(line.shown(), :dune)[0] == "It's holding down, and believes nobody."
  line.act(:restart(:dune))
  expect testimony_of(line.shown(), :dune)
    == ["It knows of no way.", "Mill is cut off", "Marram is silent"]
  line.step_forward()
  expect step_on(edit line) == ("18.67", ["Dune: was no way, now 6 by Marram"])
}

test "a junction that has hold-down doesn't wait after its restart" {
  var line = fresh()
  paint(edit line, [:dune], :hold_down)
  play_to(edit line, 15)
  line.act(:restart(:dune))
  expect step_on(edit line) == ("15.83", ["Dune: was no way, now 2 by Mill"])
  play_to(edit line, 30)
  expect figures(line.present()) == [(1, 0, 0)]
}

test "triggered updates spread the loss of a restarted junction's route" {
  var line = fresh()
  paint(edit line, spit, :triggered_updates)
  play_to(edit line, 15)
  line.act(:restart(:dune))
  line.step_forward()
  expect step_on(edit line) == ("15.93", ["Marram: was 3 by Dune, now 5 by Shingle"])
  play_to(edit line, 30)
  expect figures(line.present()) == [(4, 2, 0)]
}

test "the lighthouse keeps its 0 through a restart, and a second one changes nothing" {
  var line = fresh()
  play_to(edit line, 20)
  for _ in 0..2 { line.act(:restart(:harbor)) }
  expect distances(line, [:harbor]) == [0] and line.shown().ripples.size == 1
  expect testimony_of(line.shown(), :harbor)[1..]
    == ["Mill is silent", "Market is silent", "Orchard is silent"]
  play_to(edit line, 40)
  expect line.stops.marks.size == 1 and titles(line.present()) == ["Restarted Harbor"]
  expect figures(line.present()) == [(0, 0, 0)] and account(line) == (407, 387, 20, 0)
}

test "a hold-down is worth a restart, even with no claim to forget" {
  var line = fresh()
  paint(edit line, [:point], :hold_down)
  line.act(:cut(Link { a: :shingle, b: :point }))
  for _ in 0..2 { line.act(:restart(:point)) }
  expect testimony_of(line.shown(), :point) == ["It knows of no way.", "Shingle is cut off"]
  expect line.stops.marks.size == 2
}

// With split horizon, Harbor's neighbors fall silent, since they all go through it.
test "a restart that a remedy has left with nothing to forget has no stop, mark or entry" {
  var line = fresh()
  play_to(edit line, 20)
  line.act(:restart(:harbor))
  expect line.try_again(1) == :full
  paint(edit line, [:mill, :market, :orchard], :split_horizon)
  play_to(edit line, 19)
  expect notices.announcement(line) == "Restart Harbor comes in 1 second"
  expect step_on(edit line) == ("29.00", []) and notices.announcement(line) is none
  expect line.stops.marks.is_empty()
    and titles(line.present()) == ["Restarted Harbor (interrupted)"]
}

test "a restart shares its entry with no cut and no other restart, though no tick passes" {
  var world = World()
  world.apply(:cut(idle_link))
  for place in [Place.dune, :holly] { world.apply(:restart(place)) }
  world.apply(:cut(spit_bridge))
  expect titles(world) == [
    "Cut Kettle–Ladle (interrupted)",
    "Restarted Dune (interrupted)",
    "Restarted Holly (began in earlier trouble) (interrupted)",
    "Cut Mill–Dune (began in earlier trouble) (not settled yet)",
  ]
}
