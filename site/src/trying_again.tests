// Where Try again goes, and what happens from there.
import random
import ./chart { Place }
import ./lessons
import ./notices
import ./rules/remedies { Remedy }
import ./test_helpers/playing { account, fresh, paint, play_to, tick_at }
import ./test_helpers/samples { figures, spit, spit_bridge, tripod, tripod_bridge }
import ./timeline { Timeline }
import ./tour { Tour }
import ./world { World }

fn entries_to_try(line: Timeline) -> List<Int> {
  line.present().logbook.entries
    .map(entry => entry.number)
    .filter(entry => line.can_try_again(entry))
}

test "the same cut is tried at the same moment under two remedies" {
  var line = fresh()
  play_to(edit line, 15)
  line.act(:cut(tripod_bridge))
  play_to(edit line, 90)
  expect line.try_again(1) == :full
  expect notices.how_long_ago(line) == "85 seconds ago" and account(line) == (58, 43, 15, 0)
  paint(edit line, tripod, :split_horizon)
  expect notices.announcement(line) == "Cut Well–Anvil comes in 10 seconds"
  play_to(edit line, 90)
  expect figures(line.present()) == [(28, 3, 29), (53, 3, 63)] and account(line).3 == 63
  expect entries_to_try(line) == [2]

  expect line.try_again(2) == :full
  expect tripod.all(place => line.shown().mind_at(place).remedies.has(:split_horizon))
  paint(edit line, tripod, :poison_reverse)
  play_to(edit line, 90)
  expect figures(line.present()) == [(28, 3, 29), (53, 3, 63), (21, 3, 12)]
}

test "a cut at the very start is tried again from just before it, until it's five minutes old" {
  set_time_limit(2m)
  var line = fresh()
  line.act(:cut(spit_bridge))
  play_to(edit line, 60)
  expect line.try_again(1) == :cut_short
  expect line.shown().network.now == tick_at(0) and not line.shown().is_cut(spit_bridge)
  paint(edit line, spit, :split_horizon)
  play_to(edit line, 60)
  expect figures(line.present()) == [(25, 2, 28), (11, 2, 13)]

  play_to(edit line, 300)
  expect entries_to_try(line) == [2] and line.try_again(2) == :cut_short
  expect line.shown().mind_at(:dune).remedies.has(:split_horizon)
  expect not line.shown().is_cut(spit_bridge)
  line.return_to_present()
  line.tick()
  expect entries_to_try(line).is_empty() and line.stops.marks.is_empty()
  play_to(edit line, 360)
  expect line.recording.start == tick_at(60) and line.stops.all().is_empty()
}

test "cuts that share an entry are tried again from the first, and ten seconds is just enough" {
  var line = fresh()
  play_to(edit line, 10)
  line.act(:cut(spit_bridge))
  for _ in 0..30 { line.tick() }
  line.act(:cut(tripod_bridge))
  expect line.stops.marks.map(mark => mark.entry) == [some(1), none]
  expect line.try_again(1) == :full and line.shown().network.now == tick_at(0)
}

// The lesson's remedy is all over its island, and there's no other anywhere.
fn is_painted_for(lesson: lessons.Lesson, world: World) -> Bool {
  Place.all.all(place => Remedy.all.all(remedy => {
    world.mind_at(place).remedies.has(remedy)
      == (place.island == lesson.bridge.b.island and lesson.brush.remedy == remedy)
  }))
}

// Plays on until there's a new entry, and returns its number.
fn play_to_next_entry(edit line: Timeline) -> Int {
  next = (line.present().logbook.entries.last()?.number else 0) + 1
  while not line.can_try_again(next) { line.tick() }
  next
}

// A spell of play is within a few ticks, ten seconds or a minute.
const spells: List<Int> = [3, 600, 3600]

test "however a lesson was reached, its cut is tried again in that lesson, time after time" (
  seed: u32,
) {
  set_time_limit(5m)
  var line = Timeline(World(), Tour()), dice = random.new(seed)
  for _ in 0..3 {
    for _ in 0..dice.below(8) {
      match dice.below(7) {
        0 | 1 => for _ in 0..dice.below(spells[dice.below(spells.size)]) { line.tick() }
        2 => line.step_forward()
        3 => line.step_back()
        4 => line.look_at(line.present().network.now - dice.below(900))
        else => line.skip_lesson()
      }
    }

    entry = play_to_next_entry(edit line)
    number = line.agenda.tour?.number else panic("nothing has ended the tour")
    var retried = copy line
    _ = retried.try_again(entry)
    expect retried.caption()?.lesson == number
    expect is_painted_for(lessons.all[number], retried.shown())

    // This changes the past and no remedy, so the cut comes again with a button of its own.
    retried.act(:pour(:harbor))
    again = play_to_next_entry(edit retried)
    _ = retried.try_again(again)
    expect is_painted_for(lessons.all[number], retried.shown())
  }
}
