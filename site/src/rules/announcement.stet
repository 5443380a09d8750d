// What one junction tells another, and the units that all of the rules count in.

// A junction's position in the network's list.
pub type JunctionId = Size

// The rules count time in ticks.
pub type Tick = Int
pub const ticks_per_second = 60

// Distances are counted in links. As in RIP, sixteen stands for infinity.
pub const no_way = 16
pub type Distance = Int where 0 <= it <= no_way

// "I can reach the destination in this many hops."
pub data Announcement { distance: Distance, sent_at: Tick }
