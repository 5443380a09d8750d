// One chart's time. The tour and the viewer act on the world through this, which remembers what
// they did, and chooses the moment that's shown.
import ./deed { Deed }
import ./narration { Caption, Narration }
import ./recording { Instant, Recording }
import ./rules/announcement { Tick, ticks_per_second }
import ./tour { Tour }
import ./world { World }

// An edit, and the moment just before it.
pub data Mark { before: Instant, deed: Deed }

// The tour is the present's, whichever moment is shown.
pub type Timeline {
  pub readonly recording: Recording,
  pub readonly tour: Tour?,
  pub readonly marks: List<Mark> = [],
  narration: Narration = Narration(),
}

pub fn Timeline.new(take world: World, take tour: Tour?) -> Timeline {
  var fresh = Timeline { recording: Recording(world), tour }
  fresh.narrate()
  fresh
}

pub fn Timeline.shown(self) -> read World { @recording.shown() }
pub fn Timeline.present(self) -> read World { @recording.present }
pub fn Timeline.caption(self) -> Caption? { @narration.at(@recording.shown_at()) }

// ## Looking back

pub fn Timeline.look_at(edit self, tick: Tick) { @recording.look_at(@recording.end_of(tick)) }
pub fn Timeline.return_to_present(edit self) { @recording.look_at(@recording.now()) }

pub fn Timeline.how_long_ago(self) -> Text? {
  if not @recording.is_looking_back() { return none }
  ticks = @present().network.now - @shown().network.now
  if ticks < ticks_per_second { "Less than a second ago" } else { "{in_seconds(ticks)} ago" }
}

fn in_seconds(ticks: Int) -> Text {
  ((ticks + ticks_per_second / 2) / ticks_per_second).with_noun("second", "seconds")
}

// ## Time

// Shows the next tick, which is a new one unless the viewer is looking back.
pub fn Timeline.tick(edit self) {
  shown_tick = @shown().network.now
  if shown_tick < @present().network.now { return @look_at(shown_tick + 1) }

  @return_to_present()
  if edit @tour is some(playing) {
    deeds = playing.step(@recording.present)
    if not deeds.is_empty() { @perform(deeds) }
  }

  @recording.add(:tick)
  @narrate()
  @forget_old_notes()
}

pub fn Timeline.ease(edit self) { @recording.ease() }

fn Timeline.forget_old_notes(edit self) {
  start = @recording.start
  @marks.remove_range(0, @marks.partition_point(mark => mark.before.tick < start))
  @narration.forget_before(start)
}

// ## Deeds

// Does what the viewer asks.
pub fn Timeline.act(edit self, deed: Deed) {
  if @recording.is_looking_back() or not deed.changes(@shown()) { return }
  @tour = none
  @perform([deed])
}

fn Timeline.perform(edit self, deeds: [Deed]) {
  for deed in deeds {
    if not deed.changes(@present()) { continue }
    if deed.is_edit() { @marks.push(Mark { before: @recording.now(), deed }) }
    @recording.add(:deed(deed))
  }

  @narrate()
}

// ## The tour

pub fn Timeline.end_tour(edit self) {
  @tour = none
  @narrate()
}

pub fn Timeline.skip_lesson(edit self) {
  edit playing = @tour else return
  deeds = playing.skip()
  @return_to_present()
  @perform(deeds)
}

fn Timeline.narrate(edit self) {
  caption =
    @tour.map(playing => Caption { lesson: playing.number, text: playing.caption(@present()) })
  @narration.say(@recording.now(), caption)
}
