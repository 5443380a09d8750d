// The rules for what may change in the logbook. These functions are only used in claims.
import ./logbook { Entry, Logbook }

// No entry from an earlier chart changes, and only the oldest of fifty can be lost.
pub spec fn keeps_earlier_charts(before: Logbook, after: Logbook) -> Bool {
  after.chart_number >= before.chart_number and every at, entry in before.entries {
    entry.chart_number == before.chart_number
      or after.entries.has(entry)
      or (at == 0 and before.entries.size >= 50)
  }
}

// Every entry now belongs to an earlier chart, and is as it was, except that one that hadn't
// settled is interrupted. Only the oldest of fifty can be lost.
pub spec fn closes_every_entry(before: Logbook, after: Logbook) -> Bool {
  after.chart_number > before.chart_number and every at, entry in before.entries {
    after.entries.has(closed(entry)) or (at == 0 and before.entries.size >= 50)
  }
}

pub spec fn closed(entry: Entry) -> Entry {
  if entry.progress == :troubled { Entry { ..entry, progress: :interrupted } } else { entry }
}

// The entry that's being timed notes the parcels that have been sent, at each troubled tick and at
// no other.
pub spec fn notes_trouble(before: Logbook, after: Logbook, is_troubled: Bool, sent: Int) -> Bool {
  after.entries.size == before.entries.size and every at, was in before.entries {
    is_its_trouble = is_troubled and before.is_timing and at == before.entries.size - 1
    after.entries[at].sent_by_last_trouble
      == if is_its_trouble { sent } else { was.sent_by_last_trouble }
  }
}

// Each entry is charged with just the parcels that it answers for.
pub spec fn charges_fairly(before: Logbook, after: Logbook, dropped: [Int]) -> Bool {
  after.entries.size == before.entries.size and every at, was in before.entries {
    after.entries[at].dropped
      == was.dropped + dropped.count(serial => answers_for(after, at, serial))
  }
}

// It's the latest entry of this chart to have had a troubled tick since the parcel was sent.
spec fn answers_for(book: Logbook, at: Int, serial: Int) -> Bool {
  0 <= at < book.entries.size and every other in at..book.entries.size {
    entry = book.entries[other]
    (entry.chart_number == book.chart_number and entry.sent_by_last_trouble > serial)
      == (other == at)
  }
}

// Every entry has met and been charged with the same parcels as before, or with none if it's new.
pub spec fn charges_nothing(before: Logbook, after: Logbook) -> Bool {
  every entry in after.entries {
    (entry.sent_by_last_trouble, entry.dropped) == (0, 0) or any was in before.entries {
      (was.number, was.chart_number, was.sent_by_last_trouble, was.dropped)
        == (entry.number, entry.chart_number, entry.sent_by_last_trouble, entry.dropped)
    }
  }
}

pub spec fn total_charged(book: Logbook) -> Int { book.entries.sum(entry => entry.dropped) }
