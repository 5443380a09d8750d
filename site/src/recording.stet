// The present world, and enough of its last five minutes to show any moment of them again. The
// world is deterministic, so that's a copy from each second and a list of what happened since.
import ./audit
import ./deed { Deed }
import ./replaying { Facts, facts_of, replayed }
import ./rules/announcement { Tick, ticks_per_second }
import ./world { World }

pub const reach = 5 * 60 * ticks_per_second

pub type Event = tick | deed(Deed)

// One second of the world's time. Its last event is the tick that opens the next reel.
data Reel { opening: World, events: List<Event> = [] }

// Several things may be done at one tick, so a moment also says how many of its reel's events are
// over.
pub data Instant { tick: Tick, events: Size }

pub Instant is Ordered

pub data DatedDeed { tick: Tick, deed: Deed }

data Replay { at: Instant, world: World }

// `start` is the earliest tick that can be shown, and is in the first reel. There's only a `past`
// while the viewer is looking back.
pub type Recording {
  pub readonly present: World,
  pub readonly start: Tick,
  reels: List<Reel>,
  past: Replay? = none,
}
  // It has a reel for each second, and never more than five minutes of them.
  claim @start <= @present.network.now <= @start + 18_000
  claim @reels.size == reel_at(@present.network.now, @start) + 1
  // Each reel, played to its end, arrives at the next, and the last arrives at the present.
  claim every at, reel in @reels {
    next = if at + 1 < @reels.size { @reels[at + 1].opening } else { @present }
    identical(replayed(facts_of(reel.opening), reel.events), some(facts_of(next)))
  }
  claim if @past is some(replay) {
    identical(facts_at(@reels, @start, replay.at), some(facts_of(replay.world)))
      and @start <= replay.at.tick <= @present.network.now
      and replay.at.tick == replay.world.network.now
  }
  // A moment never changes, for as long as it's kept.
  claim every method {
    every moment: Instant {
      if (old self).keeps(moment) and @keeps(moment) {
        identical(@as_it_was(moment), (old self).as_it_was(moment))
      }
    }
  }
  // Only growing old and changing the past lose one.
  claim every method except [resume] {
    every moment: Instant {
      if (old self).keeps(moment) and moment.tick >= @present.network.now - 18_000 {
        @keeps(moment)
      }
    }
  }

spec fn facts_at(reels: [Reel], start: Tick, moment: Instant) -> Facts? {
  reel = try reels.get(reel_at(moment.tick, start))
  if moment.events > reel.events.size { return none }
  replayed(facts_of(reel.opening), reel.events[..moment.events])
}

pub spec fn Recording.as_it_was(self, moment: Instant) -> Facts? {
  facts_at(@reels, @start, moment)
}

pub spec fn Recording.keeps(self, moment: Instant) -> Bool {
  moment.tick >= @start
    and @reels.get(reel_at(moment.tick, @start)) is some(reel)
    and moment.events <= reel.events.size
}

// Whichever moment is shown, the present too, it has the facts that are kept for that moment.
pub proof fn shows_what_was(recorded: Recording) {
  claim identical(recorded.as_it_was(recorded.shown_at()), some(facts_of(recorded.shown())))
  claim identical(recorded.as_it_was(recorded.now()), some(facts_of(recorded.present)))
}

pub fn Recording.new(take world: World) -> Recording {
  Recording { start: world.network.now, reels: [Reel { opening: world }], present: world }
}

fn Event.apply(self, edit world: World) {
  claim identical(replaying.after(facts_of(old world), self), some(facts_of(world)))

  match self {
    :tick => world.step()
    :deed(done) => world.apply(done)
  }
}

fn reel_at(tick: Tick, start: Tick) -> Int {
  tick.floor_div(ticks_per_second) - start.floor_div(ticks_per_second)
}

pub fn Recording.now(self) -> Instant {
  Instant { tick: @present.network.now, events: @reels[@reels.size - 1].events.size }
}

// That tick, with all that was done at it.
pub fn Recording.end_of(self, tick: Tick) -> Instant {
  reel = @reels[reel_at(tick, @start)]
  var reached = reel.opening.network.now
  for events, event in reel.events {
    if event != :tick { continue }
    if reached == tick { return Instant { tick, events } }
    reached += 1
  }

  Instant { tick, events: reel.events.size }
}

pub fn Recording.is_looking_back(self) -> Bool { @past is not none }
pub fn Recording.shown_at(self) -> Instant { @past?.at else @now() }

pub fn Recording.shown(self) -> read World {
  if @past is some(replay) { replay.world } else { @present }
}

// Makes something happen in the present.
pub fn Recording.add(edit self, event: Event) {
  require not @is_looking_back()
  claim identical(replaying.after(facts_of(old @present), event), some(facts_of(@present)))
  claim audit.keeps_earlier_eras(old @present.logbook, @present.logbook)

  event.apply(edit @present)
  @reels[@reels.size - 1].events.push(event)
  now = @present.network.now
  if reel_at(now, @start) == @reels.size { @reels.push(Reel { opening: @present }) }

  start = max(@start, now - reach)
  @reels.remove_range(0, reel_at(start, @start))
  @start = start
}

pub fn Recording.look_at(edit self, to: Instant) {
  require @start <= to.tick and to <= @now()
  claim @shown_at() == to and identical(@present, old @present)

  last_shown = @past.take()
  if to == @now() { return }

  // When the past is played again, each moment goes on from the one before.
  reel = @reels[reel_at(to.tick, @start)]
  var (world, from) = match take last_shown {
    some(near) if reel_at(near.at.tick, to.tick) == 0 and near.at.events <= to.events =>
      (near.world, near.at.events)
    else => (reel.opening, 0)
  }

  for at in from..to.events {
    invariant identical(replayed(facts_of(reel.opening), reel.events[..at]), some(facts_of(world)))

    reel.events[at].apply(edit world)
  }

  if world.network.now != to.tick { panic("those events don't end at that tick") }
  @past = Replay { at: to, world }
}

// All that was done after a moment, in order.
pub fn Recording.deeds_after(self, moment: Instant) -> List<DatedDeed> {
  var found = List<DatedDeed>(), tick = moment.tick
  for order, reel in @reels[reel_at(moment.tick, @start)..] {
    for event in reel.events[if order == 0 { moment.events } else { 0 }..] {
      match event {
        :tick => tick += 1
        :deed(deed) => found.push(DatedDeed { tick, deed })
      }
    }
  }

  found
}

// Makes the moment that's shown the present. Only the logbook is kept of what came later.
pub fn Recording.resume(edit self) {
  claim identical(facts_of(@present), facts_of((old self).shown())) and not @is_looking_back()
  claim @now() == old @shown_at()
  claim if old @is_looking_back() {
    @present.logbook.era > old @present.logbook.era
      and @present.logbook.entries == (old @present.logbook.entries).map(audit.closed)
  }

  Replay { at, world } = @past.take() else return
  @present = world.taking_over(@present.logbook)
  @reels.truncate(reel_at(at.tick, @start) + 1)
  @reels[@reels.size - 1].events.truncate(at.events)
}

// Lets the picture of the moment that's shown catch up, as it does in any pause.
pub fn Recording.ease(edit self) {
  if edit @past is some(replay) { replay.world.ease() } else { @present.ease() }
}
