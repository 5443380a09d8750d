import random
import ./test_helpers/meddling { any_deed, look_alike }

test "any moment is shown as it was, in whatever order they're looked at" (seed: u32) {
  set_time_limit(2m)
  var recorded = Recording(World()), dice = random.new(seed)
  var moments: List<(Instant, World)> = [(recorded.now(), recorded.present)]
  for _ in 0..300 {
    recorded.add(
      if dice.below(5) == 0 { :deed(any_deed(recorded.present, edit dice)) } else { :tick }
    )
    if dice.below(10) == 0 { recorded.ease() }
    moments.push((recorded.now(), recorded.present))
  }

  for _ in 0..40 {
    (at, world) = moments[dice.below(moments.size)]
    recorded.look_at(at)
    recorded.ease()
    expect recorded.shown_at() == at and look_alike(recorded.shown(), world)
    expect recorded.end_of(at.tick) == moments.last_where(moment => moment.0.tick == at.tick)?.0
  }
}

test "it reaches back five minutes to the tick, and keeps no more than that" {
  set_time_limit(2m)
  var recorded = Recording(World()), twin = World()
  for tick in 1..=6 * 3600 + 30 {
    recorded.add(:tick)
    if tick > 5 * 3600 { twin.step() }
    expect recorded.start == twin.network.now and recorded.reels.size <= 301
  }

  recorded.look_at(recorded.end_of(recorded.start))
  expect look_alike(recorded.shown(), twin)
}
