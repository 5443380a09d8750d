// A junction: the wires that lead into it, and what it makes of them. It sees nothing else.
import ./announcement { JunctionId, Tick }
import ./hearsay
import ./mind { Mind }
import ./remedies { Remedies }
import ./wire { Length, Wire }
import ./wiring

pub type Junction { pub readonly wires: List<Wire> = [], pub readonly mind: Mind = Mind() }
  // A junction chooses only from what it has heard, and takes the shortest way on offer.
  claim @mind.agrees_with(@wires)
  claim if @mind.is_destination() { @mind.held_until is none }
  claim every method except [set_remedies] { @mind.remedies == (old self).mind.remedies }
  // It has one wire from each neighbor.
  claim every later in 0..@wires.size {
    every earlier in 0..later { @wires[earlier].from != @wires[later].from }
  }

pub fn Junction.new() -> Junction { Junction {} }

pub fn Junction.wire_from(self, neighbor: JunctionId) -> read Wire? {
  @wires.first_where(wire => wire.from == neighbor)
}

pub fn Junction.connect(edit self, neighbor: JunctionId, length: Length) {
  proved require every wire in @wires { wire.from != neighbor }

  @wires.push(Wire(neighbor, length))
}

// A junction notices at once that one of its own links is dead. The others have to be told.
pub fn Junction.set_cut(edit self, neighbor: JunctionId, is_cut: Bool, now: Tick) {
  claim hearsay.gains_only_arrivals(old self, self, now)
  claim wiring.sets_one_cut(old self, self, neighbor, is_cut)

  for edit wire in @wires {
    if wire.from != neighbor { continue }
    if is_cut { wire.cut() } else { wire.mend() }
  }

  @mind.decide(@wires, @mind.is_destination(), now)
}

pub fn Junction.set_remedies(edit self, remedies: Remedies, now: Tick) {
  @mind.set_remedies(remedies)
  @mind.decide(@wires, @mind.is_destination(), now)
}

// One that stops being the destination chooses from what it has already heard.
pub fn Junction.set_destination(edit self, is_destination: Bool, now: Tick) {
  @mind.decide(@wires, is_destination, now)
}

pub fn Junction.has_anything_to_forget(self) -> Bool {
  @mind.held_until is not none or @wires.any(wire => wire.heard is not none)
}

pub fn Junction.restart(edit self, now: Tick) {
  claim hearsay.gains_only_arrivals(old self, self, now) and hearsay.starts_afresh(old self, self)

  for edit wire in @wires { wire.forget() }
  @mind.restart(now)
}

// Takes in the announcements that arrive at this tick, and chooses again.
pub fn Junction.listen(edit self, now: Tick, is_destination: Bool) {
  claim hearsay.gains_only_arrivals(old self, self, now)
    and @mind.is_destination() == is_destination
  claim hearsay.loses_nothing(old self, self, now)
  claim wiring.keeps_cuts(old self, self)

  for edit wire in @wires { wire.deliver(now) }
  @mind.decide(@wires, is_destination, now)
}

// Starts whatever the neighbors say at this tick on its way here.
pub fn Junction.carry(edit self, id: JunctionId, minds: [Mind], now: Tick) {
  proved require every wire in @wires { wire.from < minds.size }
  claim hearsay.gains_only_speech(old self, self, id, minds, now)
  claim wiring.keeps_cuts(old self, self)

  for edit wire in @wires {
    if minds[wire.from].speak(wire.from, id, now) is some(announcement) { wire.send(announcement) }
  }
}
