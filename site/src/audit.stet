// The rules for what may change in the logbook. These functions are only used in claims.
import ./entry { Entry }
import ./logbook { Logbook }
import ./rules/parcel { Parcel }
import ./rules/post { Post }

// No entry from an earlier era changes, and only the oldest of fifty can be lost.
pub spec fn keeps_earlier_eras(before: Logbook, after: Logbook) -> Bool {
  after.era >= before.era and every at, entry in before.entries {
    entry.era == before.era or after.entries.has(entry) or (at == 0 and before.entries.size >= 50)
  }
}

// Every entry now belongs to an earlier era, and is as it was, except that one that hadn't
// settled is interrupted. Only the oldest of fifty can be lost.
pub spec fn closes_every_entry(before: Logbook, after: Logbook) -> Bool {
  after.era > before.era and every at, entry in before.entries {
    after.entries.has(closed(entry)) or (at == 0 and before.entries.size >= 50)
  }
}

pub spec fn closed(entry: Entry) -> Entry {
  if entry.progress == :troubled { Entry { ..entry, progress: :interrupted } } else { entry }
}

// The entry that's being timed notes the parcels that have been sent, at each troubled tick and at
// no other.
pub spec fn notes_trouble(before: Logbook, after: Logbook, is_troubled: Bool, sent: Int) -> Bool {
  after.entries.size == before.entries.size and every at, was in before.entries {
    is_its_trouble = is_troubled and before.is_timing and at == before.entries.size - 1
    after.entries[at].sent_by_last_trouble
      == if is_its_trouble { sent } else { was.sent_by_last_trouble }
  }
}

// Each entry is charged with just the parcels that it answers for.
pub spec fn charges_fairly(before: Logbook, after: Logbook, dropped: [Int]) -> Bool {
  after.entries.size == before.entries.size and every at, was in before.entries {
    after.entries[at].dropped
      == was.dropped + dropped.count(serial => answers_for(after, at, serial))
  }
}

// It's the latest entry of this era to have had a troubled tick since the parcel was sent.
pub spec fn answers_for(book: Logbook, at: Int, serial: Int) -> Bool {
  0 <= at < book.entries.size and every other in at..book.entries.size {
    entry = book.entries[other]
    (entry.era == book.era and entry.sent_by_last_trouble > serial) == (other == at)
  }
}

// An entry of this era awaits parcels just while it answers for one that's on its way.
pub spec fn awaits_its_own(book: Logbook, traveling: [Parcel]) -> Bool {
  every at, entry in book.entries {
    if entry.era == book.era {
      entry.awaits_parcels == any moving in traveling { answers_for(book, at, moving.serial) }
    }
  }
}

// Whichever parcels are on their way, the entries that awaited their own still do.
pub spec fn keeps_awaiting(before: Logbook, after: Logbook) -> Bool {
  every traveling: List<Parcel> {
    if awaits_its_own(before, traveling) and every moving in traveling { moving.serial >= 0 } {
      awaits_its_own(after, traveling)
    }
  }
}

// Each parcel that has just dropped, or is still on its way, was awaited by the entry that answers
// for it.
pub spec fn is_ready_for_tick(book: Logbook, post: Post, dropped: [Int]) -> Bool {
  has_met_only_sent(book, post.sent)
    and (every serial in dropped { is_awaited(book, serial) })
    and every moving in post.parcels { is_awaited(book, moving.serial) }
}

spec fn is_awaited(book: Logbook, serial: Int) -> Bool {
  every at, entry in book.entries {
    if answers_for(book, at, serial) { entry.awaits_parcels }
  }
}

// No entry answers for a parcel that's still to be sent.
pub spec fn has_met_only_sent(book: Logbook, sent: Int) -> Bool {
  every entry in book.entries {
    if entry.era == book.era { entry.sent_by_last_trouble <= sent }
  }
}

// A count that awaited no parcel is final, unless that entry has trouble again.
pub spec fn keeps_final_counts(before: Logbook, after: Logbook, is_troubled: Bool) -> Bool {
  after.entries.size == before.entries.size and every at, was in before.entries {
    is_its_trouble = is_troubled and before.is_timing and at == before.entries.size - 1
    if not was.awaits_parcels and not is_its_trouble {
      after.entries[at].dropped == was.dropped and not after.entries[at].awaits_parcels
    }
  }
}

// Every entry has met and been charged with the same parcels as before, or with none if it's new.
pub spec fn charges_nothing(before: Logbook, after: Logbook) -> Bool {
  every entry in after.entries {
    (entry.sent_by_last_trouble, entry.dropped) == (0, 0) or any was in before.entries {
      (was.number, was.era, was.sent_by_last_trouble, was.dropped)
        == (entry.number, entry.era, entry.sent_by_last_trouble, entry.dropped)
    }
  }
}

pub spec fn total_charged(book: Logbook) -> Int { book.entries.sum(entry => entry.dropped) }

// ## What each part of a tick may change, from which Logbook.step's claims follow

// Only the entry whose trouble this is comes to answer for any more parcels.
pub spec fn widens_only_trouble(before: Logbook, after: Logbook, is_troubled: Bool) -> Bool {
  every at in 0..after.entries.size {
    is_its_trouble = is_troubled and before.is_timing and at == before.entries.size - 1
    every serial: Int {
      if not is_its_trouble and answers_for(after, at, serial) { answers_for(before, at, serial) }
    }
  }
}

// The same entry answers for each parcel.
pub spec fn keeps_answering(before: Logbook, after: Logbook) -> Bool {
  every at in 0..after.entries.size {
    every serial: Int {
      answers_for(after, at, serial) == answers_for(before, at, serial)
    }
  }
}

pub spec fn changes_only_awaiting(before: Logbook, after: Logbook) -> Bool {
  after.entries.size == before.entries.size and every at, was in before.entries {
    after.entries[at] == Entry { ..was, awaits_parcels: after.entries[at].awaits_parcels }
      and if was.era != after.era { after.entries[at] == was }
  }
}
