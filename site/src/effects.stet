// What each deed has to do, and what it has to leave alone. These functions are only used in
// claims.
import ./chart { Link, Place }
import ./deed { Deed }
import ./rules/hearsay
import ./rules/network { Network }
import ./rules/parcel { Parcel }
import ./rules/remedies { Remedy }
import ./rules/wiring
import ./tools { Brush }
import ./world { World }

pub spec fn has_its_effect(deed: Deed, before: World, after: World) -> Bool {
  match deed {
    :cut(link) => sets_cut(before.network, after.network, link, true)
    :mend(link) => sets_cut(before.network, after.network, link, false)
    :build(_) => keeps_wires(before.network, after.network)
    :move_lighthouse(place) => moves_lighthouse(before.network, after.network, place)
    :restart(place) => restarts(before, after, place)
    :paint(place, brush) => paints(before.network, after.network, place, brush)
    :pour(place) => after.traffic.post.parcels
      == before.traffic.post.parcels + [Parcel(before.traffic.post.sent, place.id())]
  }
}

// Only a move moves the lighthouse, only a cut or a mend changes a cut, only painting changes a
// remedy, and only pouring touches the parcels.
pub spec fn has_no_other_effect(deed: Deed, before: World, after: World) -> Bool {
  (deed is :move_lighthouse(_) or after.network.destination == before.network.destination)
    and (deed is :cut(_) | :mend(_) or keeps_cuts(before.network, after.network))
    and (deed is :paint(_, _) or keeps_remedies(before.network, after.network))
    and (deed is :pour(_) or identical(after.traffic, before.traffic))
}

pub spec fn keeps_cuts(before: Network, after: Network) -> Bool {
  every id, was in before.junctions { wiring.keeps_cuts(was, after.junctions[id]) }
}

pub spec fn keeps_remedies(before: Network, after: Network) -> Bool {
  every id, was in before.junctions { after.junctions[id].mind.remedies == was.mind.remedies }
}

// Both directions of the link are as was asked, and no other link is touched.
spec fn sets_cut(before: Network, after: Network, link: Link, is_cut: Bool) -> Bool {
  (a, b) = (link.a.id(), link.b.id())
  (if before.has_link(a, b) {
    after.is_cut(a, b) == is_cut and after.is_cut(b, a) == is_cut
  })
    and wiring.sets_one_cut(before.junctions[a], after.junctions[a], b, is_cut)
    and wiring.sets_one_cut(before.junctions[b], after.junctions[b], a, is_cut)
    and changes_only(before, after, a, b)
}

spec fn keeps_wires(before: Network, after: Network) -> Bool {
  every id, junction in before.junctions {
    every at, was in junction.wires { after.junctions[id].wires[at] == was }
  }
}

spec fn moves_lighthouse(before: Network, after: Network, to: Place) -> Bool {
  after.destination == to.id()
    and changes_only(before, after, before.destination, to.id())
    and every id, was in before.junctions { after.junctions[id].wires == was.wires }
}

// If it had no claim and wasn't holding down, nothing changes.
spec fn restarts(before: World, after: World, place: Place) -> Bool {
  was = before.network.junctions[place.id()]
  hearsay.starts_afresh(was, after.network.junctions[place.id()])
    and changes_only(before.network, after.network, place.id(), place.id())
    and if was.mind.held_until is none and every wire in was.wires { wire.heard is none } {
      identical(after, before)
    }
}

spec fn paints(before: Network, after: Network, place: Place, brush: Brush) -> Bool {
  had = before.junctions[place.id()].mind.remedies
  has = after.junctions[place.id()].mind.remedies
  changes_only(before, after, place.id(), place.id()) and match brush.remedy {
    some(remedy) => has == had.plus(remedy)
    none => every remedy: Remedy { not has.has(remedy) }
  }
}

// Every junction but those two is as it was.
spec fn changes_only(before: Network, after: Network, a: Int, b: Int) -> Bool {
  every id, was in before.junctions {
    if id != a and id != b { after.junctions[id] == was }
  }
}
