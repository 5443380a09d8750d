// The whole web of junctions, which all look for the way to one destination.
import ./announcement { Announcement, JunctionId, Tick, ticks_per_second }
import ./junction { Junction }
import ./wire { Length }

// Every junction repeats its claim this often.
pub const period = 2 * ticks_per_second

pub type Network {
  pub readonly junctions: List<Junction>,
  pub readonly destination: JunctionId,
  pub readonly now: Tick = 0,
}
  claim @destination < @junctions.size

pub fn Network.new(junction_count: Size, destination: JunctionId) -> Network {
  require destination < junction_count

  Network { junctions: List.filled(junction_count, Junction()), destination }
}

pub fn Network.has_link(self, a: JunctionId, b: JunctionId) -> Bool {
  @junctions[a].wire_from(b) is not none
}

pub fn Network.is_cut(self, a: JunctionId, b: JunctionId) -> Bool {
  @junctions[a].wire_from(b)?.is_cut == true
}

// Two junctions have at most one link, and none is linked to itself.
pub fn Network.link(edit self, a: JunctionId, b: JunctionId, length: Length) {
  if a == b or @has_link(a, b) { return }
  @junctions[a].connect(b, length)
  @junctions[b].connect(a, length)
}

pub fn Network.set_cut(edit self, a: JunctionId, b: JunctionId, is_cut: Bool) {
  @junctions[a].set_cut(b, is_cut)
  @junctions[b].set_cut(a, is_cut)
}

// The two junctions concerned find out at the next tick.
pub fn Network.move_destination(edit self, to: JunctionId) {
  require to < @junctions.size

  @destination = to
}

pub fn Network.step(edit self) {
  @now += 1
  for id in 0..@junctions.size { @junctions[id].listen(@now, id == @destination) }

  for id in 0..@junctions.size {
    said = @junctions[id].wires.map(wire => speak(@junctions[wire.from], wire.from, @now))
    @junctions[id].carry(said)
  }
}

fn speak(speaker: Junction, id: JunctionId, now: Tick) -> Announcement? {
  if not has_turn(id, now) { return none }
  Announcement { distance: speaker.mind.distance, sent_at: now }
}

// Each junction's turn comes at a different point in the period, so that they don't speak in
// chorus.
fn has_turn(id: JunctionId, now: Tick) -> Bool { (now + id * 47) % period == 0 }
