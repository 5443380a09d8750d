// The chart's network as it runs, with all that the picture needs to remember about it.
import ./chart
import ./moods { Mood }
import ./rules/announcement { ticks_per_second }
import ./rules/network { Network }

// The world runs this long before it's shown, so that every junction knows the way.
const head_start = 24 * ticks_per_second

pub type World { pub readonly network: Network, pub readonly moods: List<Mood> }

pub fn World.new() -> World {
  var web = chart.network()
  for _ in 0..head_start { web.step() }
  World { moods: moods.of(web), network: web }
}

pub fn World.seconds(self) -> F32 { F32(F64(@network.now) / F64(ticks_per_second)) }

// Moves the world on by one tick.
pub fn World.step(edit self) {
  @network.step()
  moods.follow(edit @moods, @network)
}
