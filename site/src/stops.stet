// The moments that a step can stop at: just before and just after each edit, and just after each
// tick that changed some junction's way.
import ./changes { Change }
import ./deed { Deed }
import ./entry { Cause }
import ./recording { Instant, Recording }
import ./rules/announcement { Tick }

// An edit, and the moment just before it. It has a `cause` if it went into the logbook, and an
// entry's number if it began one.
pub data Mark { before: Instant, deed: Deed, cause: Cause?, entry: Int? }

// The moment just after an edit or a tick, and what that changed.
data Outcome { at: Instant, changes: List<Change> }

pub type Stops { pub readonly marks: List<Mark> = [], outcomes: List<Outcome> = [] }

pub fn Stops.new() -> Stops { Stops {} }

pub fn Stops.all(self) -> List<Instant> {
  @marks.map(mark => mark.before) + @outcomes.map(outcome => outcome.at)
}

pub fn Stops.changes_at(self, moment: Instant) -> List<Change> {
  @outcomes.last_where(outcome => outcome.at == moment)?.changes else []
}

pub fn Stops.latest_outcome(self) -> Instant? { @outcomes.last()?.at }

// The moment just before an entry's first edit, for as long as that's on the timeline.
pub fn Stops.before_entry(self, entry: Int) -> Instant? {
  @marks.first_where(mark => mark.entry == entry)?.before
}

// Marks an edit that's about to be made in the present.
pub fn Stops.add_mark(edit self, deed: Deed, recorded: Recording) {
  (before, cause) = (recorded.now(), deed.cause(recorded.present))
  entry = match cause {
    some(logged) => recorded.present.logbook.entry_begun_by(logged, before.tick)
    none => none
  }

  @marks.push(Mark { before, deed, cause, entry })
}

pub fn Stops.add_outcome(edit self, at: Instant, take changed: List<Change>) {
  @outcomes.push(Outcome { at, changes: changed })
}

pub fn Stops.forget_after(edit self, moment: Instant) {
  @marks.retain(mark => mark.before < moment)
  @outcomes.retain(outcome => outcome.at <= moment)
}

pub fn Stops.forget_before(edit self, start: Tick) {
  @marks.remove_range(0, @marks.partition_point(mark => mark.before.tick < start))
  @outcomes.remove_range(0, @outcomes.partition_point(outcome => outcome.at.tick < start))
}
