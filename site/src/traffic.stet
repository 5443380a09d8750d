// The parcels as the viewer sees them: where they start, where they are, and how they end.
import math { tau }
import random
import shading { Vec2, direction, smoothstep }
import ./arc { Arc }
import ./chart
import ./lanes { Lanes }
import ./rules/announcement { JunctionId, Tick }
import ./rules/network { Network }
import ./rules/parcel { Parcel }
import ./rules/post { Post }

// Some junction tries to send a parcel about once in this many ticks.
const ticks_between_parcels = 6

// A dropped parcel takes this long to reach the pile.
pub const fall_time = 100

pub data Fall { from: Vec2, began: Tick }

// `falls` are the latest parcels to be dropped, oldest first. `last_delivery` makes the lighthouse
// blink.
pub type Traffic {
  pub readonly post: Post = Post(),
  pub readonly falls: List<Fall> = [],
  pub readonly last_delivery: Tick = 0,
  dice: random.Rng = random.new(1),
}
  // Every crate in the air is a parcel that was dropped.
  claim @falls.size <= @post.dropped
  // No crate ever leaves the pile, and nothing is taken off the account.
  claim every method {
    @landed() >= (old self).landed()
      and @post.sent >= (old self).post.sent
      and @post.delivered >= (old self).post.delivered
      and @post.dropped >= (old self).post.dropped
  }

pub fn Traffic.new() -> Traffic { Traffic {} }

// The dropped parcels that have come to rest.
pub fn Traffic.landed(self) -> Int {
  claim result + @falls.size == @post.dropped

  @post.dropped - @falls.size
}

pub fn Traffic.send(edit self, from: JunctionId) { @post.send(from) }

// At most one parcel is sent, and then every parcel moves once.
pub spec fn is_one_tick_later(before: Post, after: Post, network: Network) -> Bool {
  if after.sent == before.sent {
    return after.parcels == post.survivors(before.parcels, network)
  }

  after.sent == before.sent + 1 and any sender in 0..network.junctions.size {
    after.parcels == post.survivors(before.parcels + [Parcel(before.sent, sender)], network)
  }
}

// Returns the serial numbers of the parcels that it drops.
pub fn Traffic.step(edit self, network: Network) -> List<Int> {
  claim is_one_tick_later(old @post, @post, network)
  claim result == post.casualties(old @post.parcels, network)
  claim result.size == @post.dropped - old @post.dropped
  claim every moving in @post.parcels {
    moving.serial == old @post.sent or any was in old @post.parcels { was.serial == moving.serial }
  }

  // A junction only sends parcels of its own while it believes that they can get there.
  if @dice.below(ticks_between_parcels) == 0 {
    sender = @dice.below(network.junctions.size)
    if network.junctions[sender].mind.route.via is not none { @send(sender) }
  }

  endings = @post.step(network)
  for ending in endings {
    match ending.fate {
      :delivered => @last_delivery = network.now
      :dropped =>
        @falls.push(Fall { from: chart.place_of(ending.parcel.to).at(), began: network.now })
    }
  }

  @falls.retain(fall => network.now - fall.began < fall_time)
  post.dropped_in(endings)
}

pub fn share_of_leg(moving: Parcel) -> F32 { F32(moving.progress) / F32(moving.duration) }

// A parcel that has turned back stays on the lane that it set out along, which may be bowed.
pub fn lane_of(moving: Parcel, lanes: Lanes) -> Arc {
  if moving.has_turned { return lanes.arc(moving.to, moving.from).reversed() }
  lanes.arc(moving.from, moving.to)
}

// Where a parcel is on the chart. One that's waiting drifts out to circle its junction.
pub fn position(moving: Parcel, lanes: Lanes, seconds: F32) -> Vec2 {
  if moving.from != moving.to { return lane_of(moving, lanes).point(share_of_leg(moving)) }

  has_just_come = moving.came_from != moving.from
  reach = if has_just_come { smoothstep(0, 1, share_of_leg(moving)) } else { 1 }
  angle = F32(moving.serial % 89) * 0.382 * F32(tau) + seconds * 0.9
  chart.place_of(moving.to).at() + direction(angle) * (reach * (3.4 + F32(moving.serial % 3) * 0.5))
}
