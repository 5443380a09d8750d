import ./chart { Link, Place }
import ./lessons
import ./meddling { apply_all, look_alike }

const spit_bridge = Link { a: :mill, b: :dune }
const first_tick = World().network.now

fn fresh() -> Timeline { Timeline(World(), none) }
fn tick_at(seconds: Int) -> Tick { first_tick + seconds * ticks_per_second }

fn play_to(edit line: Timeline, seconds: Int) {
  while line.shown().network.now < tick_at(seconds) { line.tick() }
}

// Sent, delivered, traveling and dropped.
fn account(line: Timeline) -> (Int, Int, Int, Int) {
  post = line.shown().traffic.post
  (post.sent, post.delivered, post.parcels.size, post.dropped)
}

// Each entry's seconds, longest loop and parcels, oldest first.
fn figures(line: Timeline) -> List<(Int, Int, Int)> {
  line.present().logbook.entries.map(entry => (entry.seconds(), entry.longest_loop, entry.dropped))
}

const spit = Place.all.filter(place => place.island == :spit)

fn distances(line: Timeline, places: [Place]) -> List<Int> {
  places.map(place => Int(line.shown().mind_at(place).route.distance))
}

// ## Looking back

test "the middle of a count is shown again, and playing on from it adds nothing to the logbook" {
  var line = fresh()
  play_to(edit line, 15)
  line.act(:cut(spit_bridge))
  play_to(edit line, 60)
  expect account(line) == (595, 556, 16, 23) and figures(line) == [(27, 2, 23)]
  expect line.how_long_ago() is none

  line.look_at(tick_at(30))
  expect line.how_long_ago() == "30 seconds ago" and distances(line, spit) == [10, 11, 10, 11]
  expect line.shown().network.loops() == [[Place.marram.id(), Place.shingle.id()]]
  expect account(line) == (305, 278, 23, 4) and figures(line) == [(27, 2, 23)]

  play_to(edit line, 75)
  expect account(line) == (726, 687, 16, 23) and figures(line) == [(27, 2, 23)]
  expect line.marks.map(mark => (mark.before.tick, mark.deed)) == [(tick_at(15), :cut(spit_bridge))]
}

test "the tour goes as it would with no timeline, though it's looked back on and watched again" {
  set_time_limit(2m)
  var line = Timeline(World(), Tour()), world = World(), playing = Tour()
  var captions: List<Text> = [playing.caption(world)]
  while playing.number < 2 {
    apply_all(playing.step(world), edit world)
    world.step()
    line.tick()
    captions.push(playing.caption(world))
    expect line.caption() == Caption { lesson: playing.number, text: playing.caption(world) }
    if world.network.now != tick_at(55) { continue }

    // A tick with one of the tour's edits is shown with the caption that came with that edit.
    line.look_at(tick_at(8))
    while line.recording.is_looking_back() {
      tick = line.shown().network.now
      has_edit = line.marks.any(mark => mark.before.tick == tick)
      expect line.caption()?.text == captions[tick - first_tick + if has_edit { 1 } else { 0 }]
      line.tick()
    }
  }

  expect look_alike(line.shown(), world) and line.shown().logbook == world.logbook
  expect line.marks.size == 4
}

test "Next acts from the present, and Explore leaves the past its captions" {
  var line = Timeline(World(), Tour())
  play_to(edit line, 10)
  line.look_at(tick_at(2))
  line.skip_lesson()
  expect line.how_long_ago() is none and line.caption()?.lesson == 1
  expect line.marks.last()?.before.tick == tick_at(10)

  line.look_at(tick_at(2))
  line.end_tour()
  line.skip_lesson()
  expect line.how_long_ago() == "8 seconds ago" and line.caption()?.lesson == 0
  line.return_to_present()
  expect line.caption() is none
}

// ## Stepping

// The time of the moment that's shown, and the junctions that changed there.
fn stop_shown(line: Timeline) -> (Text, List<Text>) {
  seconds = F64(line.shown().network.now - first_tick) / F64(ticks_per_second)
  (seconds.to_fixed(2), line.changes().map(change => change.text()))
}

test "steps go to either side of a cut, through each change of its count, and ten seconds at most" {
  var line = fresh()
  play_to(edit line, 15)
  line.act(:cut(spit_bridge))
  line.step_back()
  expect not line.shown().is_cut(spit_bridge) and account(line) == (165, 146, 19, 0)
  expect distances(line, [:dune]) == [2] and line.how_long_ago() == "Less than a second ago"
  for time in ["5.00", "0.00", "0.00"] {
    line.step_back()
    expect stop_shown(line) == (time, []) and line.can_step_back() == (time == "5.00")
  }

  line.return_to_present()
  var stops = List<(Text, List<Text>)>()
  for _ in 0..30 {
    line.step_forward()
    stops.push(stop_shown(line))
  }

  expect stops[0] == ("16.82", ["Marram: was 3 by Dune, now 5 by Dune"])
  expect stops[1] == ("18.63", ["Shingle: was 4 by Marram, now 6 by Marram"])
  expect stops[2] == ("18.67", ["Dune: was 4 by Marram, now 6 by Marram"])
  expect stops[28] == ("41.62", ["Marram: was 15 by Dune, now no way"])
  expect stops[29] == ("51.62", [])

  for stop in reverse stops[..29] {
    line.step_back()
    expect stop_shown(line) == stop
  }

  line.step_back()
  expect stop_shown(line) == ("15.00", ["Dune: was 2 by Mill, now 4 by Marram"])
  for stop in stops {
    line.step_forward()
    expect stop_shown(line) == stop
  }

  expect line.how_long_ago() is none
}

test "a move lists both places of the lighthouse, and a step through the past ends at the present" {
  var line = fresh()
  line.act(:move_lighthouse(:tarn))
  expect stop_shown(line).1
    == ["Harbor: was the lighthouse, now 2 by Mill", "Tarn: was 5 by Cairn, now the lighthouse"]

  line = fresh()
  play_to(edit line, 4)
  line.look_at(tick_at(1))
  line.step_forward()
  expect stop_shown(line) == ("4.00", []) and line.how_long_ago() is none
}

test "steps stop on both sides of the tour's edits, and the tour goes as if it had been played" {
  var stepped = Timeline(World(), Tour()), played = Timeline(World(), Tour())
  stepped.step_forward()
  expect stop_shown(stepped) == ("4.98", []) and not stepped.shown().is_cut(spit_bridge)
  expect stepped.caption()?.text == lessons.all[0].before
  stepped.step_forward()
  expect stop_shown(stepped) == ("4.98", ["Dune: was 2 by Mill, now 4 by Marram"])
  expect stepped.caption()?.text == lessons.all[0].during

  while stepped.tour?.number != 2 { stepped.step_forward() }
  stepped.tick()
  while played.shown().network.now < stepped.shown().network.now { played.tick() }
  expect look_alike(stepped.shown(), played.shown()) and stepped.marks == played.marks
  expect stepped.shown().logbook == played.shown().logbook and stepped.tour == played.tour
}
