// All of the parcels, and the count of what became of them.
import ./announcement { JunctionId }
import ./network { Network }
import ./parcel { Fate, Parcel }

pub type Post {
  pub readonly parcels: List<Parcel> = [],
  pub readonly sent: Int = 0,
  pub readonly delivered: Int = 0,
  pub readonly dropped: Int = 0,
}
  // Every parcel that was ever sent is on its way, was delivered or is in the pile.
  claim @sent == @parcels.size + @delivered + @dropped

// A parcel as it was when its journey ended.
pub data Ending { parcel: Parcel, fate: Fate }

pub fn Post.new() -> Post { Post {} }

pub fn Post.send(edit self, from: JunctionId) {
  claim @sent == old @sent + 1 and @delivered == old @delivered and @dropped == old @dropped

  @parcels.push(Parcel(@sent, from))
  @sent += 1
}

spec fn is_deserved(ending: Ending, network: Network) -> Bool {
  match ending.fate {
    :delivered => ending.parcel.to == network.destination
    :dropped => ending.parcel.hops_left == 0 and ending.parcel.to != network.destination
  }
}

pub fn Post.step(edit self, network: Network) -> List<Ending> {
  claim @sent == old @sent
  claim @delivered == old @delivered + result.count(ending => ending.fate == :delivered)
  claim @dropped == old @dropped + result.count(ending => ending.fate == :dropped)
  claim every ending in result { is_deserved(ending, network) }

  var endings = List<Ending>(), traveling = List<Parcel>()
  for done, before in @parcels {
    invariant traveling.size
        + endings.count(ending => ending.fate == :delivered)
        + endings.count(ending => ending.fate == :dropped)
      == done

    var moved = before
    match moved.advance(network) {
      some(fate) => endings.push(Ending { parcel: moved, fate })
      none => traveling.push(moved)
    }
  }

  @parcels = traveling
  @delivered += endings.count(ending => ending.fate == :delivered)
  @dropped += endings.count(ending => ending.fate == :dropped)
  endings
}
