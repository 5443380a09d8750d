// All of the parcels, and the count of what became of them.
import ./announcement { JunctionId }
import ./network { Network }
import ./parcel { Fate, Parcel }

pub type Post {
  pub readonly parcels: List<Parcel> = [],
  pub readonly sent: Int = 0,
  pub readonly delivered: Int = 0,
  pub readonly dropped: Int = 0,
}
  // Every parcel that was ever sent is on its way, was delivered or is in the pile.
  claim @sent == @parcels.size + @delivered + @dropped
  // Each has a serial number of its own, so none is on its way twice.
  claim @sent >= 0 and every moving in @parcels { 0 <= moving.serial < @sent }
  claim are_in_order(@parcels)

spec fn are_in_order(parcels: [Parcel]) -> Bool {
  every later in 0..parcels.size {
    every earlier in 0..later { parcels[earlier].serial < parcels[later].serial }
  }
}

// A parcel as it was when its journey ended.
pub data Ending { parcel: Parcel, fate: Fate }

pub fn Post.new() -> Post { Post {} }

pub fn Post.send(edit self, from: JunctionId) {
  claim @sent == old @sent + 1 and @delivered == old @delivered and @dropped == old @dropped
  claim @parcels == old @parcels + [Parcel(old @sent, from)]

  @parcels.push(Parcel(@sent, from))
  @sent += 1
}

spec fn is_deserved(ending: Ending, network: Network) -> Bool {
  match ending.fate {
    :delivered => ending.parcel.to == network.destination
    :dropped => ending.parcel.hops_left == 0 and ending.parcel.to != network.destination
  }
}

// A parcel one tick later, with its fate if that tick was its last.
fn after_tick(take moving: Parcel, network: Network) -> (Parcel, Fate?) {
  fate = moving.advance(network)
  (moving, fate)
}

// Those of the parcels that are still on their way one tick later, as they are by then.
pub spec fn survivors(parcels: [Parcel], network: Network) -> [Parcel] {
  parcels.filter_map(before => still_traveling(before, network))
}

spec fn still_traveling(before: Parcel, network: Network) -> Parcel? {
  (moved, fate) = after_tick(before, network)
  if fate is none { moved } else { none }
}

spec fn ending_of(before: Parcel, network: Network) -> Ending? {
  (moved, fate) = after_tick(before, network)
  Ending { parcel: moved, fate: try fate }
}

// The serial numbers of those that are dropped one tick later.
pub spec fn casualties(parcels: [Parcel], network: Network) -> [Int] {
  parcels.filter_map(moving => if moving.is_about_to_drop(network) { moving.serial } else { none })
}

// The serial numbers of those that were dropped.
pub fn dropped_in(endings: [Ending]) -> List<Int> {
  endings.filter_map(ending => if ending.fate == :dropped { ending.parcel.serial } else { none })
}

pub fn Post.step(edit self, network: Network) -> List<Ending> {
  claim @sent == old @sent
  claim @delivered == old @delivered + result.count(ending => ending.fate == :delivered)
  claim @dropped == old @dropped + result.count(ending => ending.fate == :dropped)
  claim every ending in result { is_deserved(ending, network) }

  // Those that are left and those that ended are the same parcels as before, each moved once.
  claim @parcels == survivors(old @parcels, network)
  claim result == (old @parcels).filter_map(before => ending_of(before, network))
  claim dropped_in(result) == casualties(old @parcels, network)
  claim every moving in @parcels {
    any was in old @parcels { was.serial == moving.serial }
  }

  var endings = List<Ending>(), traveling = List<Parcel>()
  for done, before in @parcels {
    invariant traveling.size
        + endings.count(ending => ending.fate == :delivered)
        + endings.count(ending => ending.fate == :dropped)
      == done
    invariant dropped_in(endings) == casualties(@parcels[..done], network)
    invariant every kept in traveling {
      any was in @parcels { was.serial == kept.serial }
    }

    // Serial numbers stay in order, since those that are kept come before those that are to come.
    invariant every kept in traveling {
      every at in done..@parcels.size { kept.serial < @parcels[at].serial }
    }

    match after_tick(before, network) {
      (moved, some(fate)) => endings.push(Ending { parcel: moved, fate })
      (moved, none) => traveling.push(moved)
    }
  }

  @parcels = traveling
  @delivered += endings.count(ending => ending.fate == :delivered)
  @dropped += endings.count(ending => ending.fate == :dropped)
  endings
}
