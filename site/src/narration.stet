// What the tour was saying at each moment of the timeline.
import ./recording { Instant }
import ./rules/announcement { Tick }

pub data Caption { lesson: Size, text: Text }

// It stands until the next. There's no caption once the tour has ended.
data Line { from: Instant, caption: Caption? }

pub type Narration { lines: List<Line> = [] }

pub fn Narration.new() -> Narration { Narration {} }

pub fn Narration.at(self, moment: Instant) -> Caption? {
  @lines.last_where(line => line.from <= moment)?.caption
}

pub fn Narration.say(edit self, now: Instant, caption: Caption?) {
  if caption != @at(now) { @lines.push(Line { from: now, caption }) }
}

pub fn Narration.forget_after(edit self, moment: Instant) {
  @lines.retain(line => line.from <= moment)
}

pub fn Narration.forget_before(edit self, start: Tick) {
  while @lines.size > 1 and @lines[1].from.tick < start { _ = @lines.remove(0) }
}
