// The chart's network as it runs, with all that the picture needs to remember about it.
import shading { Vec2 }
import ./audit
import ./chart { Link, Place }
import ./deed { Deed }
import ./effects
import ./history { History }
import ./lanes { Lanes }
import ./logbook { Logbook }
import ./moods { Mood }
import ./reading { Reading }
import ./replaying { facts_of }
import ./rules/announcement { ticks_per_second }
import ./rules/hearsay
import ./rules/mind { Mind }
import ./rules/network { Network }
import ./rules/post
import ./tools { Tool }
import ./traffic { Traffic }

// The world runs this long before it's shown, so that every junction knows the way. Parcels are
// given a start too.
pub const head_start = 24 * ticks_per_second

// A ring that spreads from a change, for this many ticks.
pub const ripple_time = 55
pub data Ripple { at: Vec2, cause: Tool, age: Int = 0 }

pub type World {
  pub readonly network: Network,
  pub readonly moods: List<Mood>,
  pub readonly lanes: Lanes = Lanes(),
  pub readonly traffic: Traffic,
  pub readonly history: History,
  pub readonly logbook: Logbook = Logbook(),
  pub readonly ripples: List<Ripple> = [],
}
  claim @network.junctions.size == Place.all.size
  // Each entry knows whether its count of parcels may still grow.
  claim audit.awaits_its_own(@logbook, @traffic.post.parcels)
  claim audit.has_met_only_sent(@logbook, @traffic.post.sent)
  // Whatever the viewer does, nothing is heard that wasn't said.
  claim every method {
    hearsay.invents_nothing((old self).network.junctions, @network.junctions, @network.now)
  }
  // Only a tick moves the clock.
  claim every method except [step] { @network.now == (old self).network.now }
  // Only a deed moves the lighthouse, or changes a cut or a remedy. effects.stet says which.
  claim every method except [apply] { @network.destination == (old self).network.destination }
  claim every method except [apply] { effects.keeps_cuts((old self).network, @network) }
  claim every method except [apply] { effects.keeps_remedies((old self).network, @network) }
  // Nothing that's done in this era changes an earlier era's entry.
  claim every method { audit.keeps_earlier_eras((old self).logbook, @logbook) }
  // Only a tick charges an entry with a parcel.
  claim every method except [step] { audit.charges_nothing((old self).logbook, @logbook) }
  // Only the clock moves a parcel, and only it and a deed send one.
  claim every method except [step, apply] { identical(@traffic, (old self).traffic) }

pub fn World.new() -> World {
  var web = chart.network(), parcels = Traffic()
  for _ in 0..head_start { web.step() }
  for _ in 0..2 * ticks_per_second { _ = parcels.step(web) }
  World { moods: moods.of(web), history: History(web), network: web, traffic: parcels }
}

// A new chart and a new account of parcels, with the same logbook.
pub fn World.started_over(self) -> World {
  claim result.logbook.era > @logbook.era and not result.logbook.is_timing
  claim result.logbook.entries == @logbook.entries.map(audit.closed)

  World().taking_over(@logbook)
}

// This world with another's logbook, for which it begins a new era.
pub fn World.taking_over(take self, take book: Logbook) -> World {
  book.begin_era()
  World { ..self, logbook: book }
}

// The clock for waves and beams. It starts again each hour, before an F32 would make them stutter.
pub fn World.seconds(self) -> F32 {
  F32(@network.now % (3600 * ticks_per_second)) / F32(ticks_per_second)
}

// This is worked out whenever it's asked for, so the page's words are never behind its picture.
pub fn World.reading(self) -> Reading { reading.of(@network) }

// Each link once, though the network has a wire for each direction.
pub fn World.links(self) -> List<Link> {
  var links = List<Link>()
  for id, junction in @network.junctions {
    for wire in junction.wires {
      if id < wire.from {
        links.push(Link { a: chart.place_of(id), b: chart.place_of(wire.from) })
      }
    }
  }

  links
}

pub fn World.has_link(self, link: Link) -> Bool { @network.has_link(link.a.id(), link.b.id()) }
pub fn World.is_cut(self, link: Link) -> Bool { @network.is_cut(link.a.id(), link.b.id()) }

pub fn World.mind_at(self, place: Place) -> read Mind { @network.junctions[place.id()].mind }

// ## What the viewer or the tour can do

pub fn World.apply(edit self, deed: Deed) {
  spec is_change = deed.changes(old self)
  claim is_change == not identical(facts_of(self), facts_of(old self))
  claim if not is_change { identical(self, old self) }
  claim effects.has_its_effect(deed, old self, self)
  claim effects.has_no_other_effect(deed, old self, self)

  if not deed.changes(self) { return }

  // The logbook has to know whether the network was already troubled.
  to_log = deed.cause(self).map(cause => (cause, @reading()))
  carry_out(deed, edit @network, edit @traffic)
  if to_log is some((cause, just_before)) {
    @logbook.note(cause, @network, just_before)
  } else if deed.is_edit() {
    @logbook.stop_timing()
  }

  if ripple_of(deed) is some(ripple) { @ripples.push(ripple) }
}

fn carry_out(deed: Deed, edit web: Network, edit parcels: Traffic) {
  match deed {
    :cut(link) => web.set_cut(link.a.id(), link.b.id(), true)
    :mend(link) => web.set_cut(link.a.id(), link.b.id(), false)
    :build(link) => web.link(link.a.id(), link.b.id(), link.crossing_time())
    :move_lighthouse(place) => web.move_destination(place.id())
    :restart(place) => web.restart(place.id())
    :paint(place, brush) =>
      web.set_remedies(place.id(), brush.leaves(web.junctions[place.id()].mind.remedies))
    :pour(place) => parcels.send(place.id())
  }
}

table ripple_of(deed: Deed) -> Ripple? {
  :cut(link)              => Ripple { at: link.middle(), cause: :cut }
  :mend(link)             => Ripple { at: link.middle(), cause: :build }
  :build(link)            => Ripple { at: link.middle(), cause: :build }
  :move_lighthouse(place) => Ripple { at: place.at(), cause: :lighthouse }
  :restart(place)         => Ripple { at: place.at(), cause: :restart }
  :paint(place, brush)    => Ripple { at: place.at(), cause: brush }
  :pour(_)                => none
}

// ## Time

// Moves the world on by one tick.
pub fn World.step(edit self) {
  claim @network.now == old @network.now + 1
  claim every id, before in old @network.junctions {
    hearsay.loses_nothing(before, @network.junctions[id], @network.now)
  }

  claim traffic.is_one_tick_later(old @traffic.post, @traffic.post, @network)

  // A dropped parcel is charged to the latest entry whose trouble it met, and never to two.
  claim audit.notes_trouble(old @logbook, @logbook, not @reading().is_calm(), @traffic.post.sent)
  claim audit.charges_fairly(
    old @logbook,
    @logbook,
    post.casualties(old @traffic.post.parcels, @network),
  )
  claim audit.total_charged(@logbook) - audit.total_charged(old @logbook)
    <= @traffic.post.dropped - old @traffic.post.dropped
  claim audit.keeps_final_counts(old @logbook, @logbook, not @reading().is_calm())

  @network.step()
  @ease()
  @history.record(@network)
  seen = @reading()
  dropped = @traffic.step(@network)
  @logbook.step(@network, seen, @traffic.post, dropped)
}

// Lets the picture catch up with the network, which it does even while that's paused.
pub fn World.ease(edit self) {
  moods.follow(edit @moods, @network)
  @lanes.follow(@network.loops())
  for edit ripple in @ripples { ripple.age += 1 }
  @ripples.retain(ripple => ripple.age < ripple_time)
}
