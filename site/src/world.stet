// The chart's network as it runs, with all that the picture needs to remember about it.
import shading { Vec2 }
import ./audit
import ./chart { Link, Place }
import ./history { History }
import ./lanes { Lanes }
import ./logbook { Logbook }
import ./moods { Mood }
import ./reading { Reading }
import ./rules/announcement { ticks_per_second }
import ./rules/hearsay
import ./rules/mind { Mind }
import ./rules/network { Network }
import ./rules/parcel { Parcel }
import ./rules/post
import ./rules/remedies { Remedy }
import ./rules/wiring
import ./tools { Brush, Tool }
import ./traffic { Traffic }

// The world runs this long before it's shown, so that every junction knows the way. Parcels are
// given a start too.
pub const head_start = 24 * ticks_per_second

// A ring that spreads from a change, for this many ticks.
pub const ripple_time = 55
pub data Ripple { at: Vec2, cause: Tool, age: Int = 0 }

pub type World {
  pub readonly network: Network,
  pub readonly moods: List<Mood>,
  pub readonly lanes: Lanes = Lanes(),
  pub readonly traffic: Traffic,
  pub readonly history: History,
  pub readonly logbook: Logbook = Logbook(),
  pub readonly ripples: List<Ripple> = [],
}
  claim @network.junctions.size == Place.all.size
  // Each entry knows whether its count of parcels may still grow.
  claim audit.awaits_its_own(@logbook, @traffic.post.parcels)
  claim audit.has_met_only_sent(@logbook, @traffic.post.sent)
  // Whatever the viewer does, nothing is heard that wasn't said.
  claim every method {
    hearsay.invents_nothing((old self).network.junctions, @network.junctions, @network.now)
  }
  // Only a tick moves the clock, and the lighthouse stays where it was put.
  claim every method except [step] { @network.now == (old self).network.now }
  claim every method except [move_lighthouse] {
    @network.destination == (old self).network.destination
  }
  // Only cutting and building change a cut, and only painting changes a remedy.
  claim every method except [set_cut, build] {
    every id, before in (old self).network.junctions {
      wiring.keeps_cuts(before, @network.junctions[id])
    }
  }
  claim every method except [paint] {
    every id, before in (old self).network.junctions {
      @network.junctions[id].mind.remedies == before.mind.remedies
    }
  }
  // Nothing that's done in this era changes an earlier era's entry.
  claim every method { audit.keeps_earlier_eras((old self).logbook, @logbook) }
  // Only a tick charges an entry with a parcel.
  claim every method except [step] { audit.charges_nothing((old self).logbook, @logbook) }
  // Only the clock moves a parcel, and only it and the viewer's pouring send one.
  claim every method except [step, send_parcel] { identical(@traffic, (old self).traffic) }

pub fn World.new() -> World {
  var web = chart.network(), parcels = Traffic()
  for _ in 0..head_start { web.step() }
  for _ in 0..2 * ticks_per_second { _ = parcels.step(web) }
  World { moods: moods.of(web), history: History(web), network: web, traffic: parcels }
}

// A new chart and a new account of parcels, with the same logbook.
pub fn World.started_over(self) -> World {
  claim result.logbook.era > @logbook.era and not result.logbook.is_timing
  claim result.logbook.entries == @logbook.entries.map(audit.closed)

  World().taking_over(@logbook)
}

// This world with another's logbook, for which it begins a new era.
pub fn World.taking_over(take self, take book: Logbook) -> World {
  book.begin_era()
  World { ..self, logbook: book }
}

// The clock for waves and beams. It starts again each hour, before an F32 would make them stutter.
pub fn World.seconds(self) -> F32 {
  F32(@network.now % (3600 * ticks_per_second)) / F32(ticks_per_second)
}

// This is worked out whenever it's asked for, so the page's words are never behind its picture.
pub fn World.reading(self) -> Reading { reading.of(@network) }

// Each link once, though the network has a wire for each direction.
pub fn World.links(self) -> List<Link> {
  var links = List<Link>()
  for id, junction in @network.junctions {
    for wire in junction.wires {
      if id < wire.from {
        links.push(Link { a: chart.place_of(id), b: chart.place_of(wire.from) })
      }
    }
  }

  links
}

pub fn World.has_link(self, link: Link) -> Bool { @network.has_link(link.a.id(), link.b.id()) }
pub fn World.is_cut(self, link: Link) -> Bool { @network.is_cut(link.a.id(), link.b.id()) }

pub fn World.mind_at(self, place: Place) -> read Mind { @network.junctions[place.id()].mind }

// ## What the viewer can do

pub fn World.set_cut(edit self, link: Link, is_cut: Bool) {
  spec a = link.a.id()
  spec b = link.b.id()
  claim if old @network.has_link(a, b) {
    @network.is_cut(a, b) == is_cut and @network.is_cut(b, a) == is_cut
  }

  claim wiring.sets_one_cut((old @network.junctions)[a], @network.junctions[a], b, is_cut)
  claim wiring.sets_one_cut((old @network.junctions)[b], @network.junctions[b], a, is_cut)
  claim every id, before in old @network.junctions {
    if id != a and id != b { @network.junctions[id] == before }
  }

  if @is_cut(link) == is_cut { return }
  just_before = @reading()
  @network.set_cut(link.a.id(), link.b.id(), is_cut)
  @note(if is_cut { :cut } else { :build }, link.middle())
  if is_cut { @logbook.note(:cuts([link]), @network, just_before) } else { @logbook.stop_timing() }
}

// Building where there's already a link mends it.
pub fn World.build(edit self, link: Link) {
  spec a = link.a.id()
  spec b = link.b.id()
  claim not @network.is_cut(a, b) and not @network.is_cut(b, a)
  claim every id, before in old @network.junctions {
    every at, was in before.wires {
      is_this_link = (id, was.from) == (a, b) or (id, was.from) == (b, a)
      is_this_link or @network.junctions[id].wires[at] == was
    }
  }

  if @has_link(link) {
    @set_cut(link, false)
  } else if link.is_buildable() {
    @network.link(link.a.id(), link.b.id(), link.crossing_time())
    @note(:build, link.middle())
    @logbook.stop_timing()
  }
}

pub fn World.move_lighthouse(edit self, to: Place) {
  claim @network.destination == to.id()
  claim every id, before in old @network.junctions {
    @network.junctions[id].wires == before.wires
      and if id != to.id() and id != old @network.destination { @network.junctions[id] == before }
  }

  if to.id() == @network.destination { return }
  (just_before, from) = (@reading(), chart.place_of(@network.destination))
  @network.move_destination(to.id())
  @note(:lighthouse, to.at())
  @logbook.note(:move(from, to), @network, just_before)
}

pub fn World.restart(edit self, place: Place) {
  spec was = (old @network.junctions)[place.id()]
  claim hearsay.starts_afresh(was, @network.junctions[place.id()])
  claim every id, before in old @network.junctions {
    if id != place.id() { @network.junctions[id] == before }
  }

  claim if was.mind.held_until is none and every wire in was.wires { wire.heard is none } {
    identical(self, old self)
  }

  if not @network.junctions[place.id()].has_anything_to_forget() { return }
  just_before = @reading()
  @network.restart(place.id())
  @note(:restart, place.at())
  @logbook.note(:restart(place), @network, just_before)
}

pub fn World.send_parcel(edit self, from: Place) {
  claim @traffic.post.parcels
    == old @traffic.post.parcels + [Parcel(old @traffic.post.sent, from.id())]

  @traffic.send(from.id())
}

pub fn World.paint(edit self, place: Place, brush: Brush) {
  spec had = old @network.junctions[place.id()].mind.remedies
  claim match brush.remedy {
    some(remedy) => @network.junctions[place.id()].mind.remedies == had.plus(remedy)
    none => every remedy: Remedy { not @network.junctions[place.id()].mind.remedies.has(remedy) }
  }

  claim every id, was in old @network.junctions {
    if id != place.id() { @network.junctions[id] == was }
  }

  before = @mind_at(place).remedies
  after = brush.leaves(before)
  if after == before { return }
  @network.set_remedies(place.id(), after)
  @note(brush, place.at())
}

fn World.note(edit self, cause: Tool, at: Vec2) { @ripples.push(Ripple { at, cause }) }

// ## Time

// Moves the world on by one tick.
pub fn World.step(edit self) {
  claim @network.now == old @network.now + 1
  claim every id, before in old @network.junctions {
    hearsay.loses_nothing(before, @network.junctions[id], @network.now)
  }

  claim traffic.is_one_tick_later(old @traffic.post, @traffic.post, @network)

  // A dropped parcel is charged to the latest entry whose trouble it met, and never to two.
  claim audit.notes_trouble(old @logbook, @logbook, not @reading().is_calm(), @traffic.post.sent)
  claim audit.charges_fairly(
    old @logbook,
    @logbook,
    post.casualties(old @traffic.post.parcels, @network),
  )
  claim audit.total_charged(@logbook) - audit.total_charged(old @logbook)
    <= @traffic.post.dropped - old @traffic.post.dropped
  claim audit.keeps_final_counts(old @logbook, @logbook, not @reading().is_calm())

  @network.step()
  @ease()
  @history.record(@network)
  seen = @reading()
  dropped = @traffic.step(@network)
  @logbook.step(@network, seen, @traffic.post, dropped)
}

// Lets the picture catch up with the network, which it does even while that's paused.
pub fn World.ease(edit self) {
  moods.follow(edit @moods, @network)
  @lanes.follow(@network.loops())
  for edit ripple in @ripples { ripple.age += 1 }
  @ripples.retain(ripple => ripple.age < ripple_time)
}
