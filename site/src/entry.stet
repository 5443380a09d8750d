// One entry of the logbook, and all of the page's words for it.
import ./chart { Link, Place }
import ./rules/announcement { JunctionId, Tick }
import ./rules/remedies { Remedy }
import ./seconds
import ./tools { Tool }

// Only cuts can share an entry.
pub type Cause = cuts(List<Link>) | restart(Place) | move(from: Place, to: Place)

pub fn Cause.own_junctions(self) -> List<JunctionId> {
  match self {
    :cuts(links) => links.flat_map(link => [link.a.id(), link.b.id()])
    :restart(place) => [place.id()]
    :move(from, to) => [from.id(), to.id()]
  }
}

// An entry is interrupted if its timing ends before the network has settled.
pub type Progress = troubled | settled | interrupted

// An entry's trouble is the troubled ticks for which it's being timed. `sent_by_last_trouble` is
// how many parcels had been sent by the latest of those. It `awaits_parcels` while any that's on
// its way would be charged to it if it dropped.
pub data Entry {
  number: Int,
  era: Int,
  cause: Cause,
  began: Tick,
  began_in_trouble: Bool,
  progress: Progress = :troubled,
  troubled_ticks: Int = 0,
  sent_by_last_trouble: Int = 0,
  longest_loop: Int = 0,
  dropped: Int = 0,
  awaits_parcels: Bool = false,
  remedies: List<Remedy> = [],
}

pub fn Entry.seconds(self) -> Int { seconds.nearest(@troubled_ticks) }

pub fn Entry.add_remedies(edit self, found: [Remedy]) {
  @remedies = Remedy.all.filter(remedy => @remedies.has(remedy) or found.has(remedy))
}

// ## Words

pub fn Cause.text(self) -> Text {
  match self {
    :cuts([link]) => "Cut {link.title()}"
    :cuts(links) => "Cut {links.size} links"
    :restart(place) => "Restarted {place.title}"
    :move(_, to) => "Moved the lighthouse to {to.title}"
  }
}

pub fn Entry.title(self) -> Text {
  cause = @cause.text()
  opening = if @began_in_trouble { "{cause} (began in earlier trouble)" } else { cause }
  match @progress {
    :settled => opening
    :troubled => "{opening} (not settled yet)"
    :interrupted => "{opening} (interrupted)"
  }
}

// A remedy goes by the name of its brush.
pub fn Entry.remedy_names(self) -> Text {
  names = Tool.all
    .filter(tool => tool.remedy is some(remedy) and @remedies.has(remedy))
    .map(tool => Text(tool.label))
  if names.is_empty() { "None" } else { names.join(", ") }
}

pub fn Entry.parcels(self) -> Text {
  claim if @progress == :settled { (result == "{@dropped}") == not @awaits_parcels }

  if @progress == :settled and @awaits_parcels { "at least {@dropped}" } else { "{@dropped}" }
}

pub fn Entry.cost(self) -> Text {
  parcels = @dropped.with_noun("parcel", "parcels")
  "That took {seconds.in_words(@troubled_ticks)}, and dropped {parcels}."
}
