// What one junction tells another, and the units that all of the rules count in.

// A junction's position in the network's list.
pub type JunctionId = Size

// The rules count time in ticks.
pub type Tick = Int
pub const ticks_per_second = 60

// Distances are counted in links. As in RIP, sixteen stands for infinity.
pub const no_way = 16
pub type Distance = Int where 0 <= it <= no_way

// The destination numbers its announcements, and the number is passed on with the distance.
pub type SequenceNumber = Int

// How good a claim is. A newer one is better however far it is, and then a shorter distance.
pub data Standing { sequence_number: SequenceNumber, distance: Distance }

pub fn Standing.beats(self, other: Standing) -> Bool {
  @sequence_number > other.sequence_number
    or (@sequence_number == other.sequence_number and @distance < other.distance)
}

// "I can reach the destination in this many hops."
pub data Announcement { distance: Distance, sequence_number: SequenceNumber, sent_at: Tick }

pub fn Announcement.standing(self) -> Standing {
  Standing { sequence_number: @sequence_number, distance: @distance }
}
