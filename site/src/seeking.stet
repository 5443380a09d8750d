// Which moment a drag, a step or Try again goes to. Nothing here changes anything.
import ./recording { Instant, Recording }
import ./rules/announcement { Tick, ticks_per_second }
import ./seconds
import ./stops { Stops }

pub const longest_step = 10 * ticks_per_second

// Try again leaves this long for a remedy to take hold, unless the timeline is too short.
pub const run_up = 10 * ticks_per_second
pub type RunUp = full | cut_short

// A tick beyond either end of the timeline stands for that end.
pub fn at_tick(recorded: Recording, wanted: Tick) -> Instant {
  recorded.end_of(wanted.clamp(recorded.start, recorded.present.network.now))
}

// A pointer can't pick out one tick, so a drag catches on a whole second that's within a
// two-hundredth of the timeline's length. Its two ends can always be reached.
pub fn drag(recorded: Recording, to: Tick) -> Instant {
  (start, now) = (recorded.start, recorded.present.network.now)
  second = seconds.nearest(to) * ticks_per_second
  is_near = (second - to).abs() * 200 <= now - start
  at_tick(recorded, if is_near and start < to < now { second } else { to })
}

pub fn step_back(recorded: Recording, known: Stops) -> Instant {
  from = recorded.shown_at()
  limit = max(from.tick - longest_step, recorded.start)
  known.all().filter(stop => stop < from and stop.tick >= limit).max() else recorded.end_of(limit)
}

// A step through the past ends at the present, since going farther could change the logbook.
pub fn step_forward(recorded: Recording, known: Stops) -> Instant {
  from = recorded.shown_at()
  limit = min(from.tick + longest_step, recorded.present.network.now)
  known.all().filter(stop => stop > from and stop.tick <= limit).min() else recorded.end_of(limit)
}

// It's never past the edit, even if that was made at the timeline's first tick.
pub fn retry(recorded: Recording, before_edit: Instant) -> (Instant, RunUp) {
  wanted = before_edit.tick - run_up
  moment = min(at_tick(recorded, wanted), before_edit)
  (moment, if wanted >= recorded.start { :full } else { :cut_short })
}
