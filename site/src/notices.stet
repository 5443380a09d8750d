// What the page says about the timeline.
import ./rules/announcement { ticks_per_second }
import ./seconds
import ./timeline { Timeline }

pub fn how_long_ago(line: Timeline) -> Text? {
  if not line.recording.is_looking_back() { return none }
  ticks = line.present().network.now - line.shown().network.now
  if ticks < ticks_per_second { "Less than a second ago" } else { "{seconds.in_words(ticks)} ago" }
}

// The next edit that's still to come, counting from the moment that's shown.
pub fn announcement(line: Timeline) -> Text? {
  next = try line.agenda.to_come.first_where(later => later.deed.is_edit())
  ticks = next.tick - line.shown().network.now
  wait = if ticks < ticks_per_second { "less than a second" } else { seconds.in_words(ticks) }
  "{try next.deed.title()} comes in {wait}"
}
