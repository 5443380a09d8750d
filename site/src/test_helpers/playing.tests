// Plays a timeline without the page. Times are in seconds from the chart's beginning.
import ../chart { Place }
import ../rules/announcement { Tick, ticks_per_second }
import ../timeline { Timeline }
import ../tools { Brush }
import ../world { World }

pub const first_tick = World().network.now

pub fn fresh() -> Timeline { Timeline(World(), none) }

pub fn tick_at(seconds: Int) -> Tick { first_tick + seconds * ticks_per_second }

pub fn play_to(edit line: Timeline, seconds: Int) {
  while line.shown().network.now < tick_at(seconds) { line.tick() }
}

pub fn paint(edit line: Timeline, places: [Place], brush: Brush) {
  for place in places { line.act(:paint(place, brush)) }
}

// Sent, delivered, traveling and dropped.
pub fn account(line: Timeline) -> (Int, Int, Int, Int) {
  post = line.shown().traffic.post
  (post.sent, post.delivered, post.parcels.size, post.dropped)
}

pub fn distances(line: Timeline, places: [Place]) -> List<Int> {
  places.map(place => Int(line.shown().mind_at(place).route.distance))
}

// The time of the moment that's shown, and the junctions that changed there.
pub fn stop_shown(line: Timeline) -> (Text, List<Text>) {
  seconds = F64(line.shown().network.now - first_tick) / F64(ticks_per_second)
  (seconds.to_fixed(2), line.changes().map(change => change.text()))
}

pub fn step_on(edit line: Timeline) -> (Text, List<Text>) {
  line.step_forward()
  stop_shown(line)
}
