// A record of what each cut, restart or move has cost, so that one remedy can be compared with
// another. Its claims are spelled out in audit.stet.
import ./audit
import ./entry { Cause, Entry }
import ./reading { Reading }
import ./rules/announcement { JunctionId, Tick, ticks_per_second }
import ./rules/network { Network }
import ./rules/parcel { Parcel }
import ./rules/post { Post }
import ./rules/remedies { Remedy }

const most_entries = 50

// Cuts that come this close together, as from one slash, share an entry.
const same_stroke = ticks_per_second

// The last entry is timed until the next edit, since a stale claim can bring trouble back. A new
// chart begins an era, and so does a change to the past. Ticks and parcels are then counted afresh,
// so only this era's entries can still change.
pub type Logbook {
  pub readonly entries: List<Entry> = [],
  pub readonly era: Int = 1,
  pub readonly is_timing: Bool = false,
}
  claim if @is_timing { @entries.last()?.era == @era }
  // Only the entry that's being timed can be still unsettled.
  claim every at, entry in @entries {
    entry.era <= @era and if entry.progress == :troubled { @is_timing and at == @entries.size - 1 }
  }
  claim every method { audit.keeps_earlier_eras(old self, self) }
  claim every method except [step, watch, charge] { audit.charges_nothing(old self, self) }
  claim every method except [step, watch, await_parcels] { audit.keeps_awaiting(old self, self) }

pub fn Logbook.new() -> Logbook { Logbook {} }

// `network` has had the edit made, and `just_before` is the reading from before that.
pub fn Logbook.note(edit self, cause: Cause, network: Network, just_before: Reading) {
  if @shared_cause(cause, network.now) is some(shared) {
    edit entry = @entries[@entries.size - 1]
    entry.cause = shared
    entry.add_remedies(remedies_near(shared.own_junctions(), network))
    return
  }

  @stop_timing()
  @entries.push(Entry {
    number: @next_number(),
    era: @era,
    cause,
    began: network.now,
    began_in_trouble: not just_before.is_calm(),
    remedies: remedies_near(cause.own_junctions(), network),
  })

  if @entries.size > most_entries { _ = @entries.remove(0) }
  @is_timing = true
}

// The number of the entry that this would begin, unless it would share the last.
pub fn Logbook.entry_begun_by(self, cause: Cause, now: Tick) -> Int? {
  if @shared_cause(cause, now) is none { @next_number() } else { none }
}

// What the last entry's cause becomes, if this one shares that entry.
fn Logbook.shared_cause(self, cause: Cause, now: Tick) -> Cause? {
  last = try @entries.last()
  if not @is_timing or now - last.began >= same_stroke { return none }
  (:cuts(earlier), :cuts(later)) = (last.cause, cause) else return none
  :cuts(earlier + later)
}

fn Logbook.next_number(self) -> Int { (@entries.last()?.number else 0) + 1 }

pub fn Logbook.stop_timing(edit self) {
  if edit @entries.last() is some(entry) and entry.progress == :troubled {
    entry.progress = :interrupted
  }

  @is_timing = false
}

pub fn Logbook.begin_era(edit self) {
  @stop_timing()
  @era += 1
}

// Call this at each tick, with the serial numbers of the parcels that it dropped.
pub fn Logbook.step(edit self, network: Network, seen: Reading, post: Post, dropped: [Int]) {
  proved require audit.is_ready_for_tick(self, post, dropped)
  claim audit.has_met_only_sent(self, post.sent) and audit.awaits_its_own(self, post.parcels)
  claim audit.notes_trouble(old self, self, not seen.is_calm(), post.sent)
  claim audit.charges_fairly(old self, self, dropped)
  claim audit.total_charged(self) <= audit.total_charged(old self) + dropped.size
  claim audit.keeps_final_counts(old self, self, not seen.is_calm())

  @watch(network, seen, post.sent)
  @charge(dropped)
  @await_parcels(post.parcels)
}

// The entry that's being timed takes in this tick. `sent` is how many parcels have been sent.
fn Logbook.watch(edit self, network: Network, seen: Reading, sent: Int) {
  proved require audit.has_met_only_sent(self, sent)
  claim audit.widens_only_trouble(old self, self, not seen.is_calm())

  if not @is_timing { return }
  edit entry = @entries[@entries.size - 1]
  entry.progress = if seen.is_calm() { :settled } else { :troubled }
  if not seen.is_calm() {
    (entry.troubled_ticks, entry.sent_by_last_trouble) = (network.now - entry.began, sent)
    entry.add_remedies(remedies_near(entry.cause.own_junctions() + seen.mistaken, network))
  }

  entry.longest_loop = max(entry.longest_loop, seen.longest_loop)
}

// The remedies on those junctions and their neighbors. As on a card, a neighbor may be cut off.
fn remedies_near(ids: [JunctionId], network: Network) -> List<Remedy> {
  near = ids + ids.flat_map(id => network.junctions[id].wires.map(wire => wire.from))
  Remedy.all.filter(remedy => near.any(id => network.junctions[id].mind.remedies.has(remedy)))
}

// A dropped parcel is charged to the latest entry whose trouble it met. Parcels go on dropping
// after the routes have settled, and after the next entry has begun.
fn Logbook.charge(edit self, dropped: [Int]) {
  claim audit.charges_fairly(old self, self, dropped) and audit.keeps_answering(old self, self)

  // No parcel is charged twice.
  claim audit.total_charged(self) <= audit.total_charged(old self) + dropped.size

  for serial in dropped {
    latest = @answerable_for(serial) else continue
    @entries[latest].dropped += 1
  }
}

// An entry's count isn't final while it answers for a parcel that's on its way. An earlier era's
// entries stay as they were left.
fn Logbook.await_parcels(edit self, traveling: [Parcel]) {
  claim audit.awaits_its_own(self, traveling)
  claim audit.changes_only_awaiting(old self, self) and audit.keeps_answering(old self, self)

  awaiting = traveling.map(moving => @answerable_for(moving.serial))
  for at, edit entry in @entries {
    if entry.era == @era { entry.awaits_parcels = awaiting.has(at) }
  }
}

// Where the entry is that a parcel would be charged to, if it dropped now. Parcels are numbered as
// they're sent, so a lower number was already on its way during that entry's trouble.
fn Logbook.answerable_for(self, serial: Int) -> Size? {
  @entries.find_last_where(entry => entry.era == @era and serial < entry.sent_by_last_trouble)
}
