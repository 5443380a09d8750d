// One chart's time. The tour and the viewer act on the world through this, which remembers what
// they did, and chooses the moment that's shown.
import ./audit
import ./changes { Change }
import ./deed { Deed }
import ./entry { Cause }
import ./narration { Caption, Narration }
import ./recording { DatedDeed, Instant, Recording }
import ./replaying { facts_of }
import ./rules/announcement { Tick, ticks_per_second }
import ./seconds
import ./tour { Tour }
import ./world { World }

const longest_step = 10 * ticks_per_second

// Try again leaves this long for a remedy to take hold.
pub const run_up = 10 * ticks_per_second

// An edit, and the moment just before it, which is a stop. It has a `cause` if it went into the
// logbook, and an entry's number if it began one.
pub data Mark { before: Instant, deed: Deed, cause: Cause?, entry: Int? }

// A stop just after an edit, or after a tick that changed some junction's way.
data Outcome { at: Instant, changes: List<Change> }

// The tour is the present's, whichever moment is shown. `to_come` has the edits and pourings that
// are left over from a past that was changed.
pub type Timeline {
  pub readonly recording: Recording,
  pub readonly tour: Tour?,
  pub readonly marks: List<Mark> = [],
  pub readonly to_come: List<DatedDeed> = [],
  outcomes: List<Outcome> = [],
  narration: Narration = Narration(),
}
  // Nothing but a deed or the clock changes the present or its logbook, so looking back doesn't.
  claim every method except [
    act,
    resume,
    perform,
    skip_lesson,
    tick,
    step_forward,
    run_to_stop,
    advance,
  ] {
    identical(@present().logbook, (old self).present().logbook)
      and identical(facts_of(@present()), facts_of((old self).present()))
  }

pub fn Timeline.new(take world: World, take tour: Tour?) -> Timeline {
  var fresh = Timeline { recording: Recording(world), tour }
  fresh.narrate()
  fresh
}

pub fn Timeline.shown(self) -> read World { @recording.shown() }
pub fn Timeline.present(self) -> read World { @recording.present }
pub fn Timeline.caption(self) -> Caption? { @narration.at(@recording.shown_at()) }

// ## Looking back

// A tick beyond either end of the timeline stands for that end.
pub fn Timeline.look_at(edit self, tick: Tick) {
  @recording.look_at(@recording.end_of(tick.clamp(@recording.start, @present().network.now)))
}

pub fn Timeline.return_to_present(edit self) { @recording.look_at(@recording.now()) }

// A pointer can't pick out one tick, so a drag catches on a whole second that's within a
// two-hundredth of the timeline's length. Its two ends can always be reached.
pub fn Timeline.drag_to(edit self, tick: Tick) {
  (start, now) = (@recording.start, @present().network.now)
  second = seconds.nearest(tick) * ticks_per_second
  is_near = (second - tick).abs() * 200 <= now - start
  @look_at(if is_near and start < tick < now { second } else { tick })
}

pub fn Timeline.how_long_ago(self) -> Text? {
  if not @recording.is_looking_back() { return none }
  ticks = @present().network.now - @shown().network.now
  if ticks < ticks_per_second { "Less than a second ago" } else { "{seconds.in_words(ticks)} ago" }
}

pub fn Timeline.can_try_again(self, entry: Int) -> Bool { @marks.any(mark => mark.entry == entry) }

// Looks back to before an entry's first edit. Returns false if the timeline is too short for the
// whole run-up.
pub fn Timeline.try_again(edit self, entry: Int) -> Bool {
  mark = @marks.first_where(mark => mark.entry == entry) else panic("the entry has no such button")
  wanted = mark.before.tick - run_up
  @recording.look_at(min(@recording.end_of(max(wanted, @recording.start)), mark.before))
  wanted >= @recording.start
}

// ## Stepping

// The junctions that changed, if the moment that's shown is a stop.
pub fn Timeline.changes(self) -> List<Change> {
  at = @recording.shown_at()
  @outcomes.last_where(outcome => outcome.at == at)?.changes else []
}

fn Timeline.stops(self) -> List<Instant> {
  @marks.map(mark => mark.before) + @outcomes.map(outcome => outcome.at)
}

pub fn Timeline.can_step_back(self) -> Bool {
  from = @recording.shown_at()
  from.tick > @recording.start or @stops().any(stop => stop < from)
}

pub fn Timeline.step_back(edit self) {
  claim @recording.shown_at().tick >= max(old @recording.shown_at().tick - 600, @recording.start)

  if not @can_step_back() { return }
  from = @recording.shown_at()
  limit = max(from.tick - longest_step, @recording.start)
  nearest = @stops().filter(stop => stop < from and stop.tick >= limit).max()
  @recording.look_at(nearest else @recording.end_of(limit))
}

// A step through the past ends at the present, since going farther could change the logbook.
pub fn Timeline.step_forward(edit self) {
  claim if old @recording.is_looking_back() { identical(@present(), (old self).present()) }

  if not @recording.is_looking_back() { return @run_to_stop() }
  from = @recording.shown_at()
  limit = min(from.tick + longest_step, @present().network.now)
  nearest = @stops().filter(stop => stop > from and stop.tick <= limit).min()
  @recording.look_at(nearest else @recording.end_of(limit))
}

fn Timeline.run_to_stop(edit self) {
  from = @recording.now()
  loop {
    @advance()
    now = @recording.now()
    if now == from { continue }
    if @outcomes.last()?.at == now or @is_edit_next() or now.tick == from.tick + longest_step {
      return
    }
  }
}

fn Timeline.is_edit_next(self) -> Bool {
  if @due() is some(deed) { return deed.is_edit() and deed.changes(@present()) }
  var rehearsal = @tour else return false
  rehearsal.step(@present()).any(deed => deed.is_edit() and deed.changes(@present()))
}

// ## Time

// Shows the next tick, which is a new one unless the viewer is looking back.
pub fn Timeline.tick(edit self) {
  claim if old @shown().network.now < old @present().network.now {
    identical(@present(), (old self).present())
      and @shown().network.now == old @shown().network.now + 1
  }

  shown_tick = @shown().network.now
  if shown_tick < @present().network.now { return @look_at(shown_tick + 1) }

  @return_to_present()
  while @present().network.now == shown_tick { @advance() }
}

fn Timeline.due(self) -> Deed? {
  next = try @to_come.first()
  if next.tick == @present().network.now { next.deed } else { none }
}

// Does the next thing in the present: a deed that's due, the tour's turn, or else a tick.
fn Timeline.advance(edit self) {
  if @due() is some(deed) {
    _ = @to_come.remove(0)
    return @perform([deed])
  }

  if edit @tour is some(playing) {
    deeds = playing.step(@recording.present)
    if not deeds.is_empty() { return @perform(deeds) }
  }

  ways = changes.ways_of(@present().network)
  @recording.add(:tick)
  changed = changes.since(ways, @present().network)
  if not changed.is_empty() {
    @outcomes.push(Outcome { at: @recording.now(), changes: changed })
  }

  @narrate()
  @forget_old_notes()
}

pub fn Timeline.ease(edit self) { @recording.ease() }

fn Timeline.forget_old_notes(edit self) {
  start = @recording.start
  @marks.remove_range(0, @marks.partition_point(mark => mark.before.tick < start))
  @outcomes.remove_range(0, @outcomes.partition_point(outcome => outcome.at.tick < start))
  @narration.forget_before(start)
}

// ## Deeds

// Does what the viewer asks, at the moment that's shown, unless it would change nothing.
pub fn Timeline.act(edit self, deed: Deed) {
  spec is_change = deed.changes((old self).shown())
  claim if not is_change { identical(self, old self) }

  // The new present is the moment that was shown, and the deed. No announcement or parcel comes
  // from anywhere else.
  claim if is_change {
    not @recording.is_looking_back()
      and identical(
        replaying.after(facts_of((old self).shown()), :deed(deed)),
        some(facts_of(@present())),
      )
  }

  claim if is_change and old @recording.is_looking_back() {
    audit.closes_every_entry((old self).present().logbook, @present().logbook)
  }

  claim if is_change and deed.is_edit() { @to_come.is_empty() }

  if not deed.changes(@shown()) { return }
  if @recording.is_looking_back() { @resume() }
  if deed.is_edit() { @to_come.clear() }
  @tour = none
  spec resumed = @present().logbook
  @perform([deed])

  // The deed may begin an entry, which pushes out no other but the oldest of fifty.
  prove every at, entry in resumed.entries {
    entry.era == resumed.era
      or @present().logbook.entries.has(entry)
      or (at == 0 and resumed.entries.size >= 50)
  }
}

fn Timeline.resume(edit self) {
  at = @recording.shown_at()
  @to_come = @recording.deeds_after(at).filter(later => later.deed is not :paint(_, _)) + @to_come
  @recording.resume()
  @marks.retain(mark => mark.before < at)
  @outcomes.retain(outcome => outcome.at <= at)
  @narration.forget_after(at)
}

pub fn Timeline.announcement(self) -> Text? {
  next = try @to_come.first_where(later => later.deed.is_edit())
  ticks = next.tick - @shown().network.now
  wait = if ticks < ticks_per_second { "less than a second" } else { seconds.in_words(ticks) }
  "{try next.deed.title()} comes in {wait}"
}

// The deeds are done in one go, with no stop among them.
fn Timeline.perform(edit self, deeds: [Deed]) {
  (ways, marked) = (changes.ways_of(@present().network), @marks.size)
  for deed in deeds {
    if not deed.changes(@present()) { continue }
    if deed.is_edit() { @marks.push(mark_for(deed, @recording)) }
    @recording.add(:deed(deed))
  }

  if @marks.size > marked {
    changed = changes.since(ways, @present().network)
    @outcomes.push(Outcome { at: @recording.now(), changes: changed })
  }

  @narrate()
}

fn mark_for(deed: Deed, recorded: Recording) -> Mark {
  (before, cause) = (recorded.now(), deed.cause(recorded.present))
  entry = if cause is some(logged) {
    recorded.present.logbook.entry_begun_by(logged, before.tick)
  } else {
    none
  }

  Mark { before, deed, cause, entry }
}

// ## The tour

pub fn Timeline.end_tour(edit self) {
  @tour = none
  @narrate()
}

pub fn Timeline.skip_lesson(edit self) {
  edit playing = @tour else return
  deeds = playing.skip(@recording.present.network.now)
  @return_to_present()
  @perform(deeds)
}

fn Timeline.narrate(edit self) {
  caption =
    @tour.map(playing => Caption { lesson: playing.number, text: playing.caption(@present()) })
  @narration.say(@recording.now(), caption)
}
