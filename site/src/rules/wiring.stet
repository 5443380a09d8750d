// The rule that a link is two wires, one each way, which are cut and mended together. These
// functions are only used in claims.
import ./announcement { JunctionId }
import ./junction { Junction }

// Every wire comes from another junction, and has a twin that goes back there.
pub spec fn is_two_way(junctions: [Junction]) -> Bool {
  every id, junction in junctions {
    every wire in junction.wires {
      wire.from != id and wire.from < junctions.size and any back in junctions[wire.from].wires {
        back.from == id and back.length == wire.length and back.is_cut == wire.is_cut
      }
    }
  }
}

pub spec fn has_cut(junctions: [Junction], a: JunctionId, b: JunctionId) -> Bool {
  a < junctions.size and any wire in junctions[a].wires { wire.from == b and wire.is_cut }
}

// No link is lost, cut or mended.
pub spec fn keeps_cuts(before: Junction, after: Junction) -> Bool {
  before.wires.size <= after.wires.size
    and every at, was in before.wires { after.wires[at].is_cut == was.is_cut }
}

// The wire from `neighbor` is now cut or whole, as was asked, and no other is touched.
pub spec fn sets_one_cut(
  before: Junction,
  after: Junction,
  neighbor: JunctionId,
  is_cut: Bool,
) -> Bool {
  after.wires.size == before.wires.size and every at, was in before.wires {
    wire = after.wires[at]
    if was.from == neighbor and was.is_cut != is_cut { wire.is_cut == is_cut } else { wire == was }
  }
}
