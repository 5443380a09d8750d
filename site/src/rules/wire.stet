// One direction of a link. It carries announcements from a neighbor, and keeps the last one that
// arrived. Only this module can write `heard`, so there's no other way for a junction to learn.
import ./announcement { Announcement, JunctionId, Tick, ticks_per_second }

// A claim is forgotten if it isn't repeated within this long of its arrival.
pub const memory = 7 * ticks_per_second

// The ticks that an announcement takes to cross.
pub type Length = Int where it >= 1

pub type Wire {
  pub readonly from: JunctionId,
  pub readonly length: Length,
  pub readonly is_cut: Bool = false,
  pub readonly pulses: List<Announcement> = [],
  pub readonly heard: Announcement? = none,
}
  // Nothing crosses a cut, and what once did is forgotten.
  claim if @is_cut { @pulses.is_empty() and @heard is none }

pub fn Wire.new(from: JunctionId, length: Length) -> Wire {
  claim result.pulses.is_empty() and result.heard is none

  Wire { from, length }
}

pub fn Wire.send(edit self, announcement: Announcement) {
  claim identical(self, Wire { ..old self, pulses: @pulses })
  claim if not @is_cut { @pulses == old @pulses + [announcement] }

  if not @is_cut { @pulses.push(announcement) }
}

// Lets the first pulse arrive, if it has had time to cross. A neighbor sends at most one in a tick,
// so no more than one is ever due.
pub fn Wire.deliver(edit self, now: Tick) {
  claim identical(self, Wire { ..old self, pulses: @pulses, heard: @heard })
  claim if (old @pulses).first() is some(first) and first.sent_at + @length <= now {
    @heard == first and @pulses == (old @pulses)[1..]
  } else {
    is_fresh = old @heard is some(last) and now < last.sent_at + @length + memory
    @pulses == old @pulses and @heard == (if is_fresh { old @heard } else { none })
  }

  if @pulses.first() is some(first) and now - first.sent_at >= @length {
    @heard = @pulses.remove(0)
  } else if @heard is some(stale) and now - stale.sent_at >= @length + memory {
    @heard = none
  }
}

// What's still on its way will arrive.
pub fn Wire.forget(edit self) {
  claim identical(self, Wire { ..old self, heard: none })

  @heard = none
}

pub fn Wire.cut(edit self) {
  claim @is_cut

  self = Wire { from: @from, length: @length, is_cut: true }
}

pub fn Wire.mend(edit self) {
  claim identical(self, Wire { ..old self, is_cut: false })

  @is_cut = false
}
