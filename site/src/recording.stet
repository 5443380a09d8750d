// The present world, and enough of its last five minutes to show any moment of them again. The
// world is deterministic, so that's a copy from each second and a list of what happened since.
import ./deed { Deed }
import ./rules/announcement { Tick, ticks_per_second }
import ./world { World }

pub const reach = 5 * 60 * ticks_per_second

pub type Event = tick | deed(Deed)

// One second of the world's time. Its last event is the tick that opens the next reel.
data Reel { opening: World, events: List<Event> = [] }

// Several things may be done at one tick, so a moment also says how many of its reel's events are
// over.
pub data Instant { tick: Tick, events: Size }

pub Instant is Ordered

pub data DatedDeed { tick: Tick, deed: Deed }

data Replay { at: Instant, world: World }

// `start` is the earliest tick that can be shown, and is in the first reel. There's only a `past`
// while the viewer is looking back.
pub type Recording {
  pub readonly present: World,
  pub readonly start: Tick,
  reels: List<Reel>,
  past: Replay? = none,
}

pub fn Recording.new(take world: World) -> Recording {
  Recording { start: world.network.now, reels: [Reel { opening: world }], present: world }
}

fn Event.apply(self, edit world: World) {
  match self {
    :tick => world.step()
    :deed(done) => done.apply(edit world)
  }
}

fn Recording.reel_at(self, tick: Tick) -> Int {
  tick.floor_div(ticks_per_second) - @start.floor_div(ticks_per_second)
}

pub fn Recording.now(self) -> Instant {
  Instant { tick: @present.network.now, events: @reels[@reels.size - 1].events.size }
}

// That tick, with all that was done at it.
pub fn Recording.end_of(self, tick: Tick) -> Instant {
  reel = @reels[@reel_at(tick)]
  var reached = reel.opening.network.now
  for events, event in reel.events {
    if event != :tick { continue }
    if reached == tick { return Instant { tick, events } }
    reached += 1
  }

  Instant { tick, events: reel.events.size }
}

pub fn Recording.is_looking_back(self) -> Bool { @past is not none }
pub fn Recording.shown_at(self) -> Instant { @past?.at else @now() }

pub fn Recording.shown(self) -> read World {
  if @past is some(replay) { replay.world } else { @present }
}

// Makes something happen in the present.
pub fn Recording.add(edit self, event: Event) {
  require not @is_looking_back()

  event.apply(edit @present)
  @reels[@reels.size - 1].events.push(event)
  now = @present.network.now
  if @reel_at(now) == @reels.size { @reels.push(Reel { opening: @present }) }

  start = max(@start, now - reach)
  @reels.remove_range(0, @reel_at(start))
  @start = start
}

pub fn Recording.look_at(edit self, to: Instant) {
  require @start <= to.tick and to <= @now()

  last_shown = @past.take()
  if to == @now() { return }

  // When the past is played again, each moment goes on from the one before.
  reel = @reels[@reel_at(to.tick)]
  opening = Instant { tick: reel.opening.network.now, events: 0 }
  var replay = match take last_shown {
    some(near) if opening <= near.at <= to => near
    else => Replay { at: opening, world: reel.opening }
  }

  for event in reel.events[replay.at.events..to.events] { event.apply(edit replay.world) }
  replay.at = to
  @past = replay
}

// All that was done after a moment, in order.
pub fn Recording.deeds_after(self, moment: Instant) -> List<DatedDeed> {
  var found = List<DatedDeed>(), tick = moment.tick
  for order, reel in @reels[@reel_at(moment.tick)..] {
    for event in reel.events[if order == 0 { moment.events } else { 0 }..] {
      match event {
        :tick => tick += 1
        :deed(deed) => found.push(DatedDeed { tick, deed })
      }
    }
  }

  found
}

// Makes the moment that's shown the present. Only the logbook is kept of what came later.
pub fn Recording.resume(edit self) {
  Replay { at, world } = @past.take() else return
  @present = world.taking_over(@present.logbook)
  @reels.truncate(@reel_at(at.tick) + 1)
  @reels[@reels.size - 1].events.truncate(at.events)
}

// Lets the picture of the moment that's shown catch up, as it does in any pause.
pub fn Recording.ease(edit self) {
  if edit @past is some(replay) { replay.world.ease() } else { @present.ease() }
}
