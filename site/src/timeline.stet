// One chart's time. The tour and the viewer act on the world through this, which remembers what
// they did, and chooses the moment that's shown.
import ./agenda { Agenda }
import ./audit
import ./changes { Change }
import ./deed { Deed }
import ./narration { Caption, Narration }
import ./recording { Recording }
import ./replaying { facts_of }
import ./rules/announcement { Tick }
import ./seeking { RunUp, longest_step }
import ./stops { Stops }
import ./tour { Tour }
import ./world { World }

// The agenda is the present's, whichever moment is shown.
pub type Timeline {
  pub readonly recording: Recording,
  pub readonly agenda: Agenda,
  pub readonly stops: Stops = Stops(),
  narration: Narration = Narration(),
}
  // Nothing but a deed or the clock changes the present or its logbook, so looking back doesn't.
  claim every method except [
    act,
    resume,
    perform,
    skip_lesson,
    tick,
    step_forward,
    run_to_stop,
    advance,
  ] {
    identical(@present().logbook, (old self).present().logbook)
      and identical(facts_of(@present()), facts_of((old self).present()))
  }

pub fn Timeline.new(take world: World, take tour: Tour?) -> Timeline {
  var fresh = Timeline { recording: Recording(world), agenda: Agenda(tour) }
  fresh.narrate()
  fresh
}

pub fn Timeline.shown(self) -> read World { @recording.shown() }
pub fn Timeline.present(self) -> read World { @recording.present }
pub fn Timeline.caption(self) -> Caption? { @narration.at(@recording.shown_at()) }

// ## Looking back

pub fn Timeline.look_at(edit self, tick: Tick) {
  @recording.look_at(seeking.at_tick(@recording, tick))
}

pub fn Timeline.drag_to(edit self, tick: Tick) {
  @recording.look_at(seeking.drag(@recording, tick))
}

pub fn Timeline.return_to_present(edit self) { @recording.look_at(@recording.now()) }

pub fn Timeline.can_try_again(self, entry: Int) -> Bool { @stops.before_entry(entry) is not none }

// Looks back to before an entry's first edit.
pub fn Timeline.try_again(edit self, entry: Int) -> RunUp {
  before_edit = @stops.before_entry(entry) else panic("the entry has no such button")
  (moment, run_up) = seeking.retry(@recording, before_edit)
  @recording.look_at(moment)
  run_up
}

// ## Stepping

// The junctions that changed, if the moment that's shown is a stop.
pub fn Timeline.changes(self) -> List<Change> { @stops.changes_at(@recording.shown_at()) }

pub fn Timeline.can_step_back(self) -> Bool {
  from = @recording.shown_at()
  from.tick > @recording.start or @stops.all().any(stop => stop < from)
}

pub fn Timeline.step_back(edit self) {
  claim @recording.shown_at().tick >= max(old @recording.shown_at().tick - 600, @recording.start)

  if @can_step_back() { @recording.look_at(seeking.step_back(@recording, @stops)) }
}

pub fn Timeline.step_forward(edit self) {
  claim if old @recording.is_looking_back() { identical(@present(), (old self).present()) }

  if not @recording.is_looking_back() { return @run_to_stop() }
  @recording.look_at(seeking.step_forward(@recording, @stops))
}

fn Timeline.run_to_stop(edit self) {
  from = @recording.now()
  loop {
    @advance()
    now = @recording.now()
    if now == from { continue }
    is_stop = @stops.latest_outcome() == now or @agenda.is_edit_due(@present())
    if is_stop or now.tick == from.tick + longest_step { return }
  }
}

// ## Time

// Shows the next tick, which is a new one unless the viewer is looking back.
pub fn Timeline.tick(edit self) {
  claim if old @shown().network.now < old @present().network.now {
    identical(@present(), (old self).present())
      and @shown().network.now == old @shown().network.now + 1
  }

  shown_tick = @shown().network.now
  if shown_tick < @present().network.now { return @look_at(shown_tick + 1) }

  @return_to_present()
  while @present().network.now == shown_tick { @advance() }
}

// Does the next thing in the present, which is a tick unless some deeds are due.
fn Timeline.advance(edit self) {
  deeds = @agenda.take_due(@recording.present)
  if not deeds.is_empty() { return @perform(deeds) }

  ways = changes.ways_of(@present().network)
  @recording.add(:tick)
  changed = changes.since(ways, @present().network)
  if not changed.is_empty() { @stops.add_outcome(@recording.now(), changed) }
  @narrate()
  @stops.forget_before(@recording.start)
  @narration.forget_before(@recording.start)
}

pub fn Timeline.ease(edit self) { @recording.ease() }

// ## Deeds

// Does what the viewer asks, at the moment that's shown, unless it would change nothing.
pub fn Timeline.act(edit self, deed: Deed) {
  spec is_change = deed.changes((old self).shown())
  claim if not is_change { identical(self, old self) }

  // The new present is the moment that was shown, and the deed. No announcement or parcel comes
  // from anywhere else.
  claim if is_change {
    not @recording.is_looking_back()
      and identical(
        replaying.after(facts_of((old self).shown()), :deed(deed)),
        some(facts_of(@present())),
      )
  }

  claim if is_change and old @recording.is_looking_back() {
    audit.closes_every_entry((old self).present().logbook, @present().logbook)
  }

  claim if is_change and deed.is_edit() { @agenda.to_come.is_empty() }

  if not deed.changes(@shown()) { return }
  if @recording.is_looking_back() { @resume() }
  @agenda.give_way_to(deed)
  spec resumed = @present().logbook
  @perform([deed])

  // The deed may begin an entry, which pushes out no other but the oldest of fifty.
  prove every at, entry in resumed.entries {
    entry.era == resumed.era
      or @present().logbook.entries.has(entry)
      or (at == 0 and resumed.entries.size >= 50)
  }
}

fn Timeline.resume(edit self) {
  at = @recording.shown_at()
  @agenda.put_back(@recording.deeds_after(at))
  @recording.resume()
  @stops.forget_after(at)
  @narration.forget_after(at)
}

// The deeds are done in one go, with no stop among them.
fn Timeline.perform(edit self, deeds: [Deed]) {
  (ways, marked) = (changes.ways_of(@present().network), @stops.marks.size)
  for deed in deeds {
    if not deed.changes(@present()) { continue }
    if deed.is_edit() { @stops.add_mark(deed, @recording) }
    @recording.add(:deed(deed))
  }

  if @stops.marks.size > marked {
    @stops.add_outcome(@recording.now(), changes.since(ways, @present().network))
  }

  @narrate()
}

// ## The tour

pub fn Timeline.end_tour(edit self) {
  @agenda.end_tour()
  @narrate()
}

pub fn Timeline.skip_lesson(edit self) {
  if @agenda.tour is none { return }
  @return_to_present()
  @perform(@agenda.skip_lesson(@recording.present.network.now))
}

fn Timeline.narrate(edit self) {
  caption = @agenda.tour.map(playing => {
    Caption { lesson: playing.number, text: playing.caption(@present()) }
  })

  @narration.say(@recording.now(), caption)
}
