// A parcel, which goes wherever each junction points, for as long as it has hops left.
import ./announcement { JunctionId }
import ./network { Network }
import ./wiring

// This is more than the longest true route, so only a parcel that's misled or kept waiting runs
// out.
pub const hop_limit = 20
pub type Hops = Int where 0 <= it <= hop_limit

// A junction with no way keeps a parcel this many ticks, and that uses up a hop.
const waiting_time = 24

// It's `progress` ticks into a leg that takes `duration`. While it waits, `from` and `to` are the
// same. `came_from` is where the leg before began. One that `has_turned` at a cut set out from
// `to`.
pub data Parcel {
  serial: Int,
  came_from: JunctionId,
  from: JunctionId,
  to: JunctionId,
  progress: Int = 0,
  duration: Int = 1,
  hops_left: Hops = hop_limit,
  has_turned: Bool = false,
} where 0 <= progress <= duration and duration >= 1

pub type Fate = delivered | dropped

pub fn Parcel.new(serial: Int, at: JunctionId) -> Parcel {
  claim result.serial == serial and result.from == at and result.to == at and result.hops_left == 20

  Parcel { serial, came_from: at, from: at, to: at }
}

// Moves it on by one tick, and returns its fate if that was its last.
pub fn Parcel.advance(edit self, network: Network) -> Fate? {
  spec is_on_cut = wiring.has_cut(network.junctions, old @from, old @to)
  spec turns_back = is_on_cut and not (old self).is_past_middle()
  spec goal = if turns_back { old @from } else { old @to }
  spec ticks_to_go = if turns_back { old @progress } else { old @duration - old @progress }
  spec has_arrived = ticks_to_go <= 1

  claim @serial == old @serial
  claim (result == :delivered) == (has_arrived and goal == network.destination)
  claim (result == :dropped)
    == (has_arrived and goal != network.destination and old @hops_left == 0)
  claim if result is not none { @to == goal and @hops_left == old @hops_left }

  // In the middle of a leg, it keeps its link and its hops, and gets one tick nearer to its goal.
  claim if not has_arrived {
    @hops_left == old @hops_left
      and @from == (if turns_back { old @to } else { old @from })
      and @to == goal
      and @duration == old @duration
      and @duration - @progress == ticks_to_go - 1
  }

  // Each new leg costs one hop, starts from the junction, and follows its direction if it has one.
  claim if has_arrived and result is none {
    @hops_left == old @hops_left - 1
      and @progress == 0
      and @from == goal
      and @from < network.junctions.size
      and @to == (network.junctions[@from].mind.route.via else @from)
      and @takes_its_time(network)
  }

  // No parcel ever gets across a cut, or sets out along a link that's cut.
  claim if is_on_cut {
    (if result is none { @side() } else { @to }) == (old self).side()
  }

  claim if has_arrived and result is none { not wiring.has_cut(network.junctions, @from, @to) }

  @avoid_cut(network)
  if @progress + 1 < @duration {
    @progress += 1
    return none
  }

  if @to == network.destination { return :delivered }
  if @hops_left == 0 { return :dropped }
  @begin_leg(network)
  none
}

// A leg is a wait, or else it's along a link and takes three fifths as long as an announcement
// does.
spec fn Parcel.takes_its_time(self, network: Network) -> Bool {
  if @from == @to { return @duration == waiting_time }
  @from < network.junctions.size and any wire in network.junctions[@from].wires {
    wire.from == @to and @duration == max(wire.length * 3 / 5, 1)
  }
}

// With no hops left, it's within a tick of a junction that isn't the destination.
pub spec fn Parcel.is_about_to_drop(self, network: Network) -> Bool {
  turns_back = wiring.has_cut(network.junctions, @from, @to) and not @is_past_middle()
  (goal, ticks_to_go) = if turns_back { (@from, @progress) } else { (@to, @duration - @progress) }
  @hops_left == 0 and ticks_to_go <= 1 and goal != network.destination
}

spec fn Parcel.is_past_middle(self) -> Bool { @progress > @duration - @progress }

// The end of its link that it's nearer to. At the very middle, that's the end that it left.
spec fn Parcel.side(self) -> JunctionId {
  if @is_past_middle() { @to } else { @from }
}

// A link is cut in the middle, so a parcel that isn't past there turns back before it moves again.
fn Parcel.avoid_cut(edit self, network: Network) {
  if @progress * 2 > @duration or not network.is_cut(@from, @to) { return }
  self = Parcel {
    ..self,
    came_from: @to,
    from: @to,
    to: @from,
    progress: @duration - @progress,
    has_turned: true,
  }
}

// Parcels are quicker than announcements, so they lap a loop while its count goes up.
fn Parcel.begin_leg(edit self, network: Network) {
  junction = network.junctions[@to]
  next = junction.mind.route.via else @to
  duration = junction.wire_from(next).map(wire => max(wire.length * 3 / 5, 1)) else waiting_time
  self = Parcel {
    serial: @serial,
    came_from: @from,
    from: @to,
    to: next,
    duration,
    hops_left: @hops_left - 1,
  }
}
