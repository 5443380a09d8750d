// A parcel, which goes wherever each junction points, for as long as it has hops left.
import ./announcement { JunctionId }
import ./network { Network }

// This is more than the longest true route, so only a parcel that's misled or kept waiting runs
// out.
pub const hop_limit = 20
pub type Hops = Int where 0 <= it <= hop_limit

// A junction with no way keeps a parcel this many ticks, and that uses up a hop.
const waiting_time = 24

// It's `progress` ticks into a leg that takes `duration`. While it waits, `from` and `to` are the
// same. `came_from` is where the leg before began.
pub data Parcel {
  serial: Int,
  came_from: JunctionId,
  from: JunctionId,
  to: JunctionId,
  progress: Int = 0,
  duration: Int = 1,
  hops_left: Hops = hop_limit,
}

pub type Fate = delivered | dropped

pub fn Parcel.new(serial: Int, at: JunctionId) -> Parcel {
  Parcel { serial, came_from: at, from: at, to: at }
}

// Moves it on by one tick, and returns its fate if that was its last.
pub fn Parcel.advance(edit self, network: Network) -> Fate? {
  spec has_arrived = old @progress + 1 >= old @duration

  claim (result == :delivered) == (has_arrived and old @to == network.destination)
  claim (result == :dropped)
    == (has_arrived and old @to != network.destination and old @hops_left == 0)
  claim if result is not none { @to == old @to and @hops_left == old @hops_left }

  // Each new leg costs one hop, and follows the junction's direction if it has one.
  claim if has_arrived and result is none {
    @hops_left == old @hops_left - 1
      and @from == old @to
      and @from < network.junctions.size
      and @to == (network.junctions[@from].mind.route.via else @from)
  }

  @progress += 1
  if @progress < @duration {
    @avoid_cut(network)
    return none
  }

  if @to == network.destination { return :delivered }
  if @hops_left == 0 { return :dropped }
  @begin_leg(network)
  none
}

// A link is cut in the middle, so a parcel that hasn't got that far turns back.
fn Parcel.avoid_cut(edit self, network: Network) {
  if @progress * 2 >= @duration or not network.is_cut(@from, @to) { return }
  (@came_from, @from, @to) = (@to, @to, @from)
  @progress = @duration - @progress
}

// Parcels are quicker than announcements, so they lap a loop while its count goes up.
fn Parcel.begin_leg(edit self, network: Network) {
  junction = network.junctions[@to]
  next = junction.mind.route.via else @to
  duration = junction.wire_from(next).map(wire => wire.length * 3 / 5) else waiting_time
  self = Parcel {
    serial: @serial,
    came_from: @from,
    from: @to,
    to: next,
    duration,
    hops_left: @hops_left - 1,
  }
}
