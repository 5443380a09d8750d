// The rule that nothing is heard unless it was said, and has then crossed a link. These functions
// compare a network before and after a change, and are only used in claims.
import ./announcement { Announcement, JunctionId, Tick, no_way, ticks_per_second }
import ./junction { Junction }
import ./mind { Mind }
import ./remedies { Horizon }
import ./wire { Wire }

pub spec fn invents_nothing(before: [Junction], after: [Junction], now: Tick) -> Bool {
  after.size == before.size and every id in 0..after.size {
    every at, wire in after[id].wires {
      is_faithful(before[id].wires.get(at), wire, after[wire.from].mind, id, now)
    }
  }
}

// A new wire starts out empty, and an old one keeps its neighbor and its length.
spec fn is_faithful(
  before: Wire?,
  after: Wire,
  speaker: Mind,
  listener: JunctionId,
  now: Tick,
) -> Bool {
  was = before else return after.pulses.is_empty() and after.heard is none
  is_same_wire(was, after)
    and hears_only_arrivals(was, after, now)
    and carries_only_speech(was, after, speaker, listener, now)
}

spec fn is_same_wire(before: Wire, after: Wire) -> Bool {
  after.from == before.from and after.length == before.length
}

// Whatever is heard was heard before, or was on its way and has had time to cross.
spec fn hears_only_arrivals(before: Wire, after: Wire, now: Tick) -> Bool {
  heard = after.heard else return true
  before.heard == heard or (before.pulses.has(heard) and heard.sent_at + before.length <= now)
}

// Whatever is on its way was so before, or is being said at this very tick.
spec fn carries_only_speech(
  before: Wire,
  after: Wire,
  speaker: Mind,
  listener: JunctionId,
  now: Tick,
) -> Bool {
  every pulse in after.pulses {
    before.pulses.has(pulse) or is_said(pulse, speaker, listener, now)
  }
}

// A horizon only applies to the neighbor that the speaker goes through. Every other neighbor is
// told just what the speaker believes.
spec fn is_said(pulse: Announcement, speaker: Mind, listener: JunctionId, now: Tick) -> Bool {
  horizon: Horizon = if speaker.route.via == listener { speaker.remedies.horizon } else { :open }
  pulse.sent_at == now
    and pulse.sequence_number == speaker.route.sequence_number
    and match horizon {
      :open => pulse.distance == speaker.route.distance
      :split => false
      :poisoned => pulse.distance == no_way
    }
}

// ## Nothing is lost either, or a junction could keep the rule by never hearing anything

pub spec fn loses_nothing(before: Junction, after: Junction, now: Tick) -> Bool {
  after.wires.size == before.wires.size
    and every at, was in before.wires { keeps_news(was, after.wires[at], now) }
}

// The first announcement is heard as soon as it has crossed, and the others stay on their way. What
// was heard stands until the next arrives, or for seven seconds from when it was due.
spec fn keeps_news(before: Wire, after: Wire, now: Tick) -> Bool {
  after.heard == due_to_be_heard(before, now)
    and every pulse in before.pulses { after.pulses.has(pulse) or after.heard == pulse }
}

spec fn due_to_be_heard(wire: Wire, now: Tick) -> Announcement? {
  if wire.pulses.first() is some(first) and first.sent_at + wire.length <= now { return first }
  last = try wire.heard
  if now < last.sent_at + wire.length + 7 * ticks_per_second { last } else { none }
}

// ## A restart forgets all that was heard, and nothing that's on its way

pub spec fn starts_afresh(before: Junction, after: Junction) -> Bool {
  after.mind.route.distance == (if before.mind.route.distance == 0 { 0 } else { no_way })
    and after.mind.route.via is none
    and after.mind.held_until is none
    and after.mind.remedies == before.mind.remedies
    and after.wires.size == before.wires.size
    and every at, wire in after.wires {
      wire.heard is none
        and is_same_wire(before.wires[at], wire)
        and wire.is_cut == before.wires[at].is_cut
        and wire.pulses == before.wires[at].pulses
    }
}

// ## What one junction can gain from a change, which the proof takes a piece at a time

pub spec fn gains_only_arrivals(before: Junction, after: Junction, now: Tick) -> Bool {
  not before.mind.record.beats(after.mind.record)
    and after.wires.size == before.wires.size
    and every at, wire in after.wires {
      is_same_wire(before.wires[at], wire)
        and hears_only_arrivals(before.wires[at], wire, now)
        and every pulse in wire.pulses { before.wires[at].pulses.has(pulse) }
    }
}

pub spec fn gains_only_speech(
  before: Junction,
  after: Junction,
  listener: JunctionId,
  minds: [Mind],
  now: Tick,
) -> Bool {
  after.mind == before.mind
    and after.wires.size == before.wires.size
    and every at, wire in after.wires {
      is_same_wire(before.wires[at], wire)
        and wire.heard == before.wires[at].heard
        and (every pulse in before.wires[at].pulses { wire.pulses.has(pulse) })
        and carries_only_speech(before.wires[at], wire, minds[wire.from], listener, now)
    }
}
