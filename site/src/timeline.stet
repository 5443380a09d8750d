// One chart's time. The tour and the viewer act on the world through this, which remembers what
// they did, and chooses the moment that's shown.
import ./agenda { Agenda }
import ./audit
import ./changes { Change }
import ./deed { Deed }
import ./narration { Caption, Narration }
import ./recording { Recording }
import ./replaying { facts_of }
import ./rules/announcement { Tick, ticks_per_second }
import ./seconds
import ./stops { Stops }
import ./tour { Tour }
import ./world { World }

const longest_step = 10 * ticks_per_second

// Try again leaves this long for a remedy to take hold.
pub const run_up = 10 * ticks_per_second

// The agenda is the present's, whichever moment is shown.
pub type Timeline {
  pub readonly recording: Recording,
  pub readonly agenda: Agenda,
  pub readonly stops: Stops = Stops(),
  narration: Narration = Narration(),
}
  // Nothing but a deed or the clock changes the present or its logbook, so looking back doesn't.
  claim every method except [
    act,
    resume,
    perform,
    skip_lesson,
    tick,
    step_forward,
    run_to_stop,
    advance,
  ] {
    identical(@present().logbook, (old self).present().logbook)
      and identical(facts_of(@present()), facts_of((old self).present()))
  }

pub fn Timeline.new(take world: World, take tour: Tour?) -> Timeline {
  var fresh = Timeline { recording: Recording(world), agenda: Agenda(tour) }
  fresh.narrate()
  fresh
}

pub fn Timeline.shown(self) -> read World { @recording.shown() }
pub fn Timeline.present(self) -> read World { @recording.present }
pub fn Timeline.caption(self) -> Caption? { @narration.at(@recording.shown_at()) }

// ## Looking back

// A tick beyond either end of the timeline stands for that end.
pub fn Timeline.look_at(edit self, tick: Tick) {
  @recording.look_at(@recording.end_of(tick.clamp(@recording.start, @present().network.now)))
}

pub fn Timeline.return_to_present(edit self) { @recording.look_at(@recording.now()) }

// A pointer can't pick out one tick, so a drag catches on a whole second that's within a
// two-hundredth of the timeline's length. Its two ends can always be reached.
pub fn Timeline.drag_to(edit self, tick: Tick) {
  (start, now) = (@recording.start, @present().network.now)
  second = seconds.nearest(tick) * ticks_per_second
  is_near = (second - tick).abs() * 200 <= now - start
  @look_at(if is_near and start < tick < now { second } else { tick })
}

pub fn Timeline.how_long_ago(self) -> Text? {
  if not @recording.is_looking_back() { return none }
  ticks = @present().network.now - @shown().network.now
  if ticks < ticks_per_second { "Less than a second ago" } else { "{seconds.in_words(ticks)} ago" }
}

pub fn Timeline.can_try_again(self, entry: Int) -> Bool { @stops.before_entry(entry) is not none }

// Looks back to before an entry's first edit. Returns false if the timeline is too short for the
// whole run-up.
pub fn Timeline.try_again(edit self, entry: Int) -> Bool {
  before = @stops.before_entry(entry) else panic("the entry has no such button")
  wanted = before.tick - run_up
  @recording.look_at(min(@recording.end_of(max(wanted, @recording.start)), before))
  wanted >= @recording.start
}

// ## Stepping

// The junctions that changed, if the moment that's shown is a stop.
pub fn Timeline.changes(self) -> List<Change> { @stops.changes_at(@recording.shown_at()) }

pub fn Timeline.can_step_back(self) -> Bool {
  from = @recording.shown_at()
  from.tick > @recording.start or @stops.all().any(stop => stop < from)
}

pub fn Timeline.step_back(edit self) {
  claim @recording.shown_at().tick >= max(old @recording.shown_at().tick - 600, @recording.start)

  if not @can_step_back() { return }
  from = @recording.shown_at()
  limit = max(from.tick - longest_step, @recording.start)
  nearest = @stops.all().filter(stop => stop < from and stop.tick >= limit).max()
  @recording.look_at(nearest else @recording.end_of(limit))
}

// A step through the past ends at the present, since going farther could change the logbook.
pub fn Timeline.step_forward(edit self) {
  claim if old @recording.is_looking_back() { identical(@present(), (old self).present()) }

  if not @recording.is_looking_back() { return @run_to_stop() }
  from = @recording.shown_at()
  limit = min(from.tick + longest_step, @present().network.now)
  nearest = @stops.all().filter(stop => stop > from and stop.tick <= limit).min()
  @recording.look_at(nearest else @recording.end_of(limit))
}

fn Timeline.run_to_stop(edit self) {
  from = @recording.now()
  loop {
    @advance()
    now = @recording.now()
    if now == from { continue }
    is_stop = @stops.latest_outcome() == now or @agenda.is_edit_due(@present())
    if is_stop or now.tick == from.tick + longest_step { return }
  }
}

// ## Time

// Shows the next tick, which is a new one unless the viewer is looking back.
pub fn Timeline.tick(edit self) {
  claim if old @shown().network.now < old @present().network.now {
    identical(@present(), (old self).present())
      and @shown().network.now == old @shown().network.now + 1
  }

  shown_tick = @shown().network.now
  if shown_tick < @present().network.now { return @look_at(shown_tick + 1) }

  @return_to_present()
  while @present().network.now == shown_tick { @advance() }
}

// Does the next thing in the present, which is a tick unless some deeds are due.
fn Timeline.advance(edit self) {
  deeds = @agenda.take_due(@recording.present)
  if not deeds.is_empty() { return @perform(deeds) }

  ways = changes.ways_of(@present().network)
  @recording.add(:tick)
  changed = changes.since(ways, @present().network)
  if not changed.is_empty() { @stops.add_outcome(@recording.now(), changed) }
  @narrate()
  @stops.forget_before(@recording.start)
  @narration.forget_before(@recording.start)
}

pub fn Timeline.ease(edit self) { @recording.ease() }

// ## Deeds

// Does what the viewer asks, at the moment that's shown, unless it would change nothing.
pub fn Timeline.act(edit self, deed: Deed) {
  spec is_change = deed.changes((old self).shown())
  claim if not is_change { identical(self, old self) }

  // The new present is the moment that was shown, and the deed. No announcement or parcel comes
  // from anywhere else.
  claim if is_change {
    not @recording.is_looking_back()
      and identical(
        replaying.after(facts_of((old self).shown()), :deed(deed)),
        some(facts_of(@present())),
      )
  }

  claim if is_change and old @recording.is_looking_back() {
    audit.closes_every_entry((old self).present().logbook, @present().logbook)
  }

  claim if is_change and deed.is_edit() { @agenda.to_come.is_empty() }

  if not deed.changes(@shown()) { return }
  if @recording.is_looking_back() { @resume() }
  @agenda.give_way_to(deed)
  spec resumed = @present().logbook
  @perform([deed])

  // The deed may begin an entry, which pushes out no other but the oldest of fifty.
  prove every at, entry in resumed.entries {
    entry.era == resumed.era
      or @present().logbook.entries.has(entry)
      or (at == 0 and resumed.entries.size >= 50)
  }
}

fn Timeline.resume(edit self) {
  at = @recording.shown_at()
  @agenda.put_back(@recording.deeds_after(at))
  @recording.resume()
  @stops.forget_after(at)
  @narration.forget_after(at)
}

pub fn Timeline.announcement(self) -> Text? {
  next = try @agenda.to_come.first_where(later => later.deed.is_edit())
  ticks = next.tick - @shown().network.now
  wait = if ticks < ticks_per_second { "less than a second" } else { seconds.in_words(ticks) }
  "{try next.deed.title()} comes in {wait}"
}

// The deeds are done in one go, with no stop among them.
fn Timeline.perform(edit self, deeds: [Deed]) {
  (ways, marked) = (changes.ways_of(@present().network), @stops.marks.size)
  for deed in deeds {
    if not deed.changes(@present()) { continue }
    if deed.is_edit() { @stops.add_mark(deed, @recording) }
    @recording.add(:deed(deed))
  }

  if @stops.marks.size > marked {
    @stops.add_outcome(@recording.now(), changes.since(ways, @present().network))
  }

  @narrate()
}

// ## The tour

pub fn Timeline.end_tour(edit self) {
  @agenda.end_tour()
  @narrate()
}

pub fn Timeline.skip_lesson(edit self) {
  if @agenda.tour is none { return }
  @return_to_present()
  @perform(@agenda.skip_lesson(@recording.present.network.now))
}

fn Timeline.narrate(edit self) {
  caption = @agenda.tour.map(playing => {
    Caption { lesson: playing.number, text: playing.caption(@present()) }
  })

  @narration.say(@recording.now(), caption)
}
