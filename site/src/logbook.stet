// A record of what each cut has cost, so that one remedy can be compared with another.
import ./audit
import ./entry { Cause, Entry }
import ./reading { Reading }
import ./rules/announcement { JunctionId, Tick, ticks_per_second }
import ./rules/network { Network }
import ./rules/parcel { Parcel }
import ./rules/post { Post }
import ./rules/remedies { Remedy }

const most_entries = 50

// Cuts that come this close together, as from one slash, share an entry.
const same_stroke = ticks_per_second

// The last entry is timed until the next change, since a stale claim can bring trouble back.
pub type Logbook {
  pub readonly entries: List<Entry> = [],
  pub readonly chart_number: Int = 1,
  pub readonly is_timing: Bool = false,
}
  claim if @is_timing { @entries.last()?.chart_number == @chart_number }
  // Only the entry that's being timed can be still unsettled.
  claim every at, entry in @entries {
    entry.chart_number <= @chart_number
      and if entry.progress == :troubled { @is_timing and at == @entries.size - 1 }
  }
  claim every method { audit.keeps_earlier_charts(old self, self) }
  claim every method except [step, watch, charge] { audit.charges_nothing(old self, self) }
  claim every method except [step, watch, await_parcels] { audit.keeps_awaiting(old self, self) }

pub fn Logbook.new() -> Logbook { Logbook {} }

// `network` has had the edit made, and `just_before` is the reading from before that.
pub fn Logbook.note(edit self, cause: Cause, network: Network, just_before: Reading) {
  if @shared_cause(cause, network.now) is some(shared) {
    edit entry = @entries[@entries.size - 1]
    entry.cause = shared
    entry.add_remedies(remedies_near(shared.own_junctions(), network))
    return
  }

  @stop_timing()
  @entries.push(Entry {
    number: @next_number(),
    chart_number: @chart_number,
    cause,
    began: network.now,
    began_in_trouble: not just_before.is_calm(),
    remedies: remedies_near(cause.own_junctions(), network),
  })

  if @entries.size > most_entries { _ = @entries.remove(0) }
  @is_timing = true
}

// What the last entry's cause becomes, if this one shares that entry.
fn Logbook.shared_cause(self, cause: Cause, now: Tick) -> Cause? {
  last = try @entries.last()
  if not @is_timing or now - last.began >= same_stroke { return none }
  (:cuts(earlier), :cuts(later)) = (last.cause, cause) else return none
  :cuts(earlier + later)
}

fn Logbook.next_number(self) -> Int { (@entries.last()?.number else 0) + 1 }

pub fn Logbook.stop_timing(edit self) {
  if edit @entries.last() is some(entry) and entry.progress == :troubled {
    entry.progress = :interrupted
  }

  @is_timing = false
}

pub fn Logbook.begin_chart(edit self) {
  @stop_timing()
  @chart_number += 1
}

// Call this at each tick, with the serial numbers of the parcels that it dropped.
pub fn Logbook.step(edit self, network: Network, seen: Reading, post: Post, dropped: [Int]) {
  proved require audit.has_met_only_sent(self, post.sent)
  proved require every serial in dropped { audit.is_awaited(self, serial) }
  proved require every moving in post.parcels { audit.is_awaited(self, moving.serial) }
  claim audit.notes_trouble(old self, self, not seen.is_calm(), post.sent)
  claim audit.charges_fairly(old self, self, dropped)
  claim audit.total_charged(self) <= audit.total_charged(old self) + dropped.size
  claim audit.has_met_only_sent(self, post.sent) and audit.awaits_its_own(self, post.parcels)
  claim audit.keeps_final_counts(old self, self, not seen.is_calm())

  @watch(network, seen, post.sent)

  // Only the entry whose trouble this is comes to answer for any more parcels.
  spec in_trouble = if @is_timing and not seen.is_calm() { @entries.size - 1 } else { -1 }
  prove every at in 0..@entries.size {
    every serial: Int {
      if at != in_trouble and audit.answers_for(self, at, serial) {
        audit.answers_for(old self, at, serial)
      }
    }
  }

  spec watched = self
  @charge(dropped)
  @await_parcels(post.parcels)

  // Neither of those changes which entry answers for a parcel, or touches an earlier chart's.
  prove every at in 0..@entries.size {
    every serial: Int {
      audit.answers_for(self, at, serial) == audit.answers_for(watched, at, serial)
    }
  }

  prove every at, was in old @entries {
    if was.chart_number != @chart_number { @entries[at] == was }
  }

  // So any other entry that awaited no parcel is charged with none, and still awaits none.
  prove every at, was in old @entries {
    if at != in_trouble and not was.awaits_parcels {
      (every serial in dropped { not audit.answers_for(self, at, serial) })
        and (every moving in post.parcels { not audit.answers_for(self, at, moving.serial) })
    }
  }
}

// `sent` is the number of parcels that have been sent so far.
fn Logbook.watch(edit self, network: Network, seen: Reading, sent: Int) {
  if not @is_timing { return }
  edit entry = @entries[@entries.size - 1]
  entry.progress = if seen.is_calm() { :settled } else { :troubled }
  if not seen.is_calm() {
    (entry.troubled_ticks, entry.sent_by_last_trouble) = (network.now - entry.began, sent)
    entry.add_remedies(remedies_near(entry.cause.own_junctions() + seen.mistaken, network))
  }

  entry.longest_loop = max(entry.longest_loop, seen.longest_loop)
}

// The remedies on those junctions and their neighbors. As on a card, a neighbor may be cut off.
fn remedies_near(ids: [JunctionId], network: Network) -> List<Remedy> {
  near = ids + ids.flat_map(id => network.junctions[id].wires.map(wire => wire.from))
  Remedy.all.filter(remedy => near.any(id => network.junctions[id].mind.remedies.has(remedy)))
}

// Parcels go on dropping after the routes have settled, and after the next entry has begun.
fn Logbook.charge(edit self, dropped: [Int]) {
  claim audit.charges_fairly(old self, self, dropped)

  // No parcel is charged twice.
  claim audit.total_charged(self) <= audit.total_charged(old self) + dropped.size

  for serial in dropped {
    latest = @answerable_for(serial) else continue
    @entries[latest].dropped += 1
  }
}

// An earlier chart's entries stay as they were left.
fn Logbook.await_parcels(edit self, traveling: [Parcel]) {
  claim audit.awaits_its_own(self, traveling)
  claim @entries.size == old @entries.size and every at, was in old @entries {
    @entries[at] == Entry { ..was, awaits_parcels: @entries[at].awaits_parcels }
      and if was.chart_number != @chart_number { @entries[at] == was }
  }

  awaiting = traveling.map(moving => @answerable_for(moving.serial))
  for at, edit entry in @entries {
    if entry.chart_number == @chart_number { entry.awaits_parcels = awaiting.has(at) }
  }
}

// Where the entry is that a parcel would be charged to, if it dropped now. Parcels are numbered as
// they're sent, so a lower number was already on its way during that entry's trouble.
fn Logbook.answerable_for(self, serial: Int) -> Size? {
  @entries.find_last_where(entry => {
    entry.chart_number == @chart_number and serial < entry.sent_by_last_trouble
  })
}
