import ./chart { Place }
import ./lessons
import ./notices
import ./test_helpers/meddling { apply_all, look_alike }
import ./test_helpers/playing {
  account, distances, first_tick, fresh, paint, play_to, stop_shown, tick_at,
}
import ./test_helpers/samples { figures, spit, spit_bridge, titles, tripod_bridge }

// ## Looking back

test "the middle of a count is shown again, and playing on from it adds nothing to the logbook" {
  var line = fresh()
  play_to(edit line, 15)
  line.act(:cut(spit_bridge))
  play_to(edit line, 60)
  expect account(line) == (595, 556, 16, 23) and figures(line.present()) == [(27, 2, 23)]
  expect notices.how_long_ago(line) is none

  line.look_at(tick_at(30))
  expect notices.how_long_ago(line) == "30 seconds ago"
    and distances(line, spit) == [10, 11, 10, 11]
  expect line.shown().network.loops() == [[Place.marram.id(), Place.shingle.id()]]
  expect account(line) == (305, 278, 23, 4) and figures(line.present()) == [(27, 2, 23)]

  play_to(edit line, 75)
  expect account(line) == (726, 687, 16, 23) and figures(line.present()) == [(27, 2, 23)]
  expect line.stops.marks.map(mark => (mark.before.tick, mark.deed))
    == [(tick_at(15), :cut(spit_bridge))]
}

test "a drag catches on a nearby second, but can reach any other tick and both ends" {
  var line = fresh()
  play_to(edit line, 20)
  line.tick()
  for (to, reached) in [(594, 600), (606, 600), (607, 607), (0, 0), (1201, 1201)] {
    line.drag_to(first_tick + to)
    expect line.shown().network.now == first_tick + reached
  }
}

test "the tour goes as it would with no timeline, though it's looked back on and watched again" {
  set_time_limit(2m)
  var line = Timeline(World(), Tour()), world = World(), playing = Tour()
  var captions: List<Text> = [playing.caption(world)]
  while playing.number < 2 {
    apply_all(playing.step(world), edit world)
    world.step()
    line.tick()
    captions.push(playing.caption(world))
    expect line.caption() == Caption { lesson: playing.number, text: playing.caption(world) }
    if world.network.now != tick_at(55) { continue }

    // A tick with one of the tour's edits is shown with the caption that came with that edit.
    line.look_at(tick_at(8))
    while line.recording.is_looking_back() {
      tick = line.shown().network.now
      has_edit = line.stops.marks.any(mark => mark.before.tick == tick)
      expect line.caption()?.text == captions[tick - first_tick + if has_edit { 1 } else { 0 }]
      line.tick()
    }
  }

  expect look_alike(line.shown(), world) and line.shown().logbook == world.logbook
  expect line.stops.marks.size == 4
}

test "Next acts from the present, and Explore leaves the past its captions" {
  var line = Timeline(World(), Tour())
  play_to(edit line, 10)
  line.look_at(tick_at(2))
  line.skip_lesson()
  expect notices.how_long_ago(line) is none and line.caption()?.lesson == 1
  expect line.stops.marks.last()?.before.tick == tick_at(10)

  line.look_at(tick_at(2))
  line.end_tour()
  line.skip_lesson()
  expect notices.how_long_ago(line) == "8 seconds ago" and line.caption()?.lesson == 0
  line.return_to_present()
  expect line.caption() is none
}

// ## Stepping

test "steps go to either side of a cut, through each change of its count, and ten seconds at most" {
  var line = fresh()
  play_to(edit line, 15)
  line.act(:cut(spit_bridge))
  line.step_back()
  expect not line.shown().is_cut(spit_bridge) and account(line) == (165, 146, 19, 0)
  expect distances(line, [:dune]) == [2] and notices.how_long_ago(line) == "Less than a second ago"
  for time in ["5.00", "0.00", "0.00"] {
    line.step_back()
    expect stop_shown(line) == (time, []) and line.can_step_back() == (time == "5.00")
  }

  line.return_to_present()
  var stops = List<(Text, List<Text>)>()
  for _ in 0..30 {
    line.step_forward()
    stops.push(stop_shown(line))
  }

  expect stops[0] == ("16.82", ["Marram: was 3 by Dune, now 5 by Dune"])
  expect stops[1] == ("18.63", ["Shingle: was 4 by Marram, now 6 by Marram"])
  expect stops[2] == ("18.67", ["Dune: was 4 by Marram, now 6 by Marram"])
  expect stops[28] == ("41.62", ["Marram: was 15 by Dune, now no way"])
  expect stops[29] == ("51.62", [])

  for stop in reverse stops[..29] {
    line.step_back()
    expect stop_shown(line) == stop
  }

  line.step_back()
  expect stop_shown(line) == ("15.00", ["Dune: was 2 by Mill, now 4 by Marram"])
  for stop in stops {
    line.step_forward()
    expect stop_shown(line) == stop
  }

  expect notices.how_long_ago(line) is none
}

test "a move lists both places of the lighthouse, and a step through the past ends at the present" {
  var line = fresh()
  line.act(:move_lighthouse(:tarn))
  expect stop_shown(line).1
    == ["Harbor: was the lighthouse, now 2 by Mill", "Tarn: was 5 by Cairn, now the lighthouse"]

  line = fresh()
  play_to(edit line, 4)
  line.look_at(tick_at(1))
  line.step_forward()
  expect stop_shown(line) == ("4.00", []) and notices.how_long_ago(line) is none
}

test "steps stop on both sides of the tour's edits, and the tour goes as if it had been played" {
  var stepped = Timeline(World(), Tour()), played = Timeline(World(), Tour())
  stepped.step_forward()
  expect stop_shown(stepped) == ("4.98", []) and not stepped.shown().is_cut(spit_bridge)
  expect stepped.caption()?.text == lessons.all[0].before
  stepped.step_forward()
  expect stop_shown(stepped) == ("4.98", ["Dune: was 2 by Mill, now 4 by Marram"])
  expect stepped.caption()?.text == lessons.all[0].during

  while stepped.agenda.tour?.number != 2 { stepped.step_forward() }
  stepped.tick()
  while played.shown().network.now < stepped.shown().network.now { played.tick() }
  expect look_alike(stepped.shown(), played.shown()) and stepped.stops.marks == played.stops.marks
  expect stepped.shown().logbook == played.shown().logbook
    and stepped.agenda.tour == played.agenda.tour
}

// ## Changing the past

test "after painting in the past, a cut, a pouring and a mend all happen again" {
  var line = fresh()
  play_to(edit line, 15)
  line.act(:cut(spit_bridge))
  play_to(edit line, 17)
  for _ in 0..10 { line.act(:pour(:point)) }
  play_to(edit line, 60)
  line.act(:mend(spit_bridge))
  play_to(edit line, 75)
  expect figures(line.present()) == [(27, 2, 33)]

  line.look_at(tick_at(5))
  paint(edit line, spit, :split_horizon)
  expect notices.how_long_ago(line) is none and line.stops.marks.is_empty()
  expect notices.announcement(line) == "Cut Mill–Dune comes in 10 seconds"
  play_to(edit line, 16)
  expect notices.announcement(line) == "Mend Mill–Dune comes in 44 seconds"
  play_to(edit line, 75)
  expect figures(line.present()) == [(27, 2, 33), (6, 0, 13)]
    and distances(line, spit) == [2, 3, 4, 5]
  expect account(line) == (732, 702, 17, 13) and notices.announcement(line) is none
}

test "a cut in the past discards a later one, whose entry stays as interrupted" {
  var line = fresh()
  play_to(edit line, 15)
  line.act(:cut(spit_bridge))
  play_to(edit line, 30)
  line.look_at(tick_at(10))
  line.act(:cut(tripod_bridge))
  play_to(edit line, 70)
  expect line.stops.marks.map(mark => mark.deed) == [:cut(tripod_bridge)]
  expect not line.shown().is_cut(spit_bridge) and account(line) == (681, 629, 19, 33)
  expect titles(line.present()) == ["Cut Mill–Dune (interrupted)", "Cut Well–Anvil"]
  expect figures(line.present()) == [(15, 2, 4), (27, 3, 33)]
}

test "a deed that changes nothing is only looking, and cancels nothing" {
  var line = Timeline(World(), Tour())
  play_to(edit line, 8)
  line.look_at(tick_at(2))
  idle: List<Deed> = [:paint(:dune, :wash), :move_lighthouse(:harbor), :mend(spit_bridge)]
  for deed in idle { line.act(deed) }
  expect notices.how_long_ago(line) == "6 seconds ago" and line.agenda.tour is not none

  line.act(:pour(:point))
  for deed in idle { line.act(deed) }
  expect line.caption() is none and notices.announcement(line) == "Cut Mill–Dune comes in 3 seconds"
  line.act(:move_lighthouse(:tarn))
  play_to(edit line, 8)
  expect notices.announcement(line) is none and not line.shown().is_cut(spit_bridge)
}

test "an edit that's to come outlasts a second change of the past, and has a stop on each side" {
  var line = fresh()
  play_to(edit line, 8)
  line.act(:paint(:holly, :hold_down))
  line.act(:cut(spit_bridge))
  for seconds in [6, 3] {
    line.look_at(tick_at(seconds))
    line.act(:pour(:point))
  }

  line.step_forward()
  expect stop_shown(line) == ("8.00", [])
    and notices.announcement(line) == "Cut Mill–Dune comes in less than a second"
  line.step_forward()
  expect stop_shown(line) == ("8.00", ["Dune: was 2 by Mill, now 4 by Marram"])
  expect not line.shown().mind_at(:holly).remedies.has(:hold_down)
  expect titles(line.present())
    == ["Cut Mill–Dune (interrupted)", "Cut Mill–Dune (not settled yet)"]
}
