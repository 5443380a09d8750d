// What the page says about the timeline, and what takes the place of the tool's hint.
import ./changes { Change }
import ./rules/announcement { ticks_per_second }
import ./seconds
import ./timeline { Timeline }

pub fn how_long_ago(line: Timeline) -> Text? {
  if not line.recording.is_looking_back() { return none }
  ticks = line.present().network.now - line.shown().network.now
  if ticks < ticks_per_second { "Less than a second ago" } else { "{seconds.in_words(ticks)} ago" }
}

// The next edit that's still to come, counting from the moment that's shown.
pub fn announcement(line: Timeline) -> Text? {
  next = try line.agenda.to_come.first_where(later => later.deed.is_edit())
  ticks = next.tick - line.shown().network.now
  wait = if ticks < ticks_per_second { "less than a second" } else { seconds.in_words(ticks) }
  "{try next.deed.title()} comes in {wait}"
}

// ## In the hint's place

// How the viewer came to the moment that's shown.
pub type Arrival = plain | step | rushed_retry

// A `refusal` hides the other notices, which come back when it's gone.
pub type Board { arrival: Arrival = :plain, refusal: Text? = none }

pub fn Board.new() -> Board { Board {} }

// All that can put up a notice or take one down.
pub type Occasion = new_chart | jump(Arrival) | tick | touch | new_tool | refusal(Text)

pub fn Board.note(edit self, occasion: Occasion) {
  match occasion {
    :new_chart => self = Board()
    :jump(arrival) => self = Board { arrival }
    :tick => @arrival = :plain
    :touch | :new_tool => @refusal = none
    :refusal(reason) => @refusal = reason
  }
}

// The junctions to ring and list. Their rings stay under a refusal.
pub fn Board.changes(self, line: Timeline) -> List<Change> {
  if @arrival == :step { line.changes() } else { [] }
}

pub type Kind = refusal | change | rushed | announcement
pub data Notice { kind: Kind, key text: Text }

pub fn Board.notices(self, line: Timeline) -> List<Notice> {
  if @refusal is some(reason) { return [Notice { kind: :refusal, text: reason }] }
  var shown = @changes(line).map(change => Notice { kind: :change, text: change.text() })
  if @arrival == :rushed_retry {
    shown.push(Notice { kind: :rushed, text: "This close, a remedy may not take hold in time." })
  }

  if announcement(line) is some(text) { shown.push(Notice { kind: :announcement, text }) }
  shown
}
