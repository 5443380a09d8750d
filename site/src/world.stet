// The chart's network as it runs, with all that the picture needs to remember about it.
import ./chart { Link, Place }
import ./lanes { Lanes }
import ./moods { Mood }
import ./rules/announcement { ticks_per_second }
import ./rules/mind { Mind }
import ./rules/network { Network }
import ./rules/remedies { Remedies, Remedy }
import ./traffic { Traffic }

// The world runs this long before it's shown, so that every junction knows the way. Parcels are
// given a start too.
const head_start = 24 * ticks_per_second

pub type World {
  pub readonly network: Network,
  pub readonly moods: List<Mood>,
  pub readonly lanes: Lanes = Lanes(),
  pub readonly traffic: Traffic,
}

pub fn World.new() -> World {
  var web = chart.network(), parcels = Traffic()
  for _ in 0..head_start { web.step() }
  for _ in 0..2 * ticks_per_second { parcels.step(web) }
  World { moods: moods.of(web), network: web, traffic: parcels }
}

pub fn World.seconds(self) -> F32 { F32(F64(@network.now) / F64(ticks_per_second)) }

// Each link once, though the network has a wire for each direction.
pub fn World.links(self) -> List<Link> {
  var links = List<Link>()
  for id, junction in @network.junctions {
    for wire in junction.wires {
      if id < wire.from {
        links.push(Link { a: chart.place_of(id), b: chart.place_of(wire.from) })
      }
    }
  }

  links
}

pub fn World.is_cut(self, link: Link) -> Bool { @network.is_cut(link.a.id(), link.b.id()) }

pub fn World.set_cut(edit self, link: Link, is_cut: Bool) {
  @network.set_cut(link.a.id(), link.b.id(), is_cut)
}

pub fn World.mind_at(self, place: Place) -> read Mind { @network.junctions[place.id()].mind }

pub fn World.paint(edit self, place: Place, remedy: Remedy) {
  @network.set_remedies(place.id(), @mind_at(place).remedies.plus(remedy))
}

pub fn World.wash(edit self, place: Place) { @network.set_remedies(place.id(), Remedies {}) }

// Moves the world on by one tick.
pub fn World.step(edit self) {
  @network.step()
  @traffic.step(@network)
  moods.follow(edit @moods, @network)
  @lanes.follow(@network.loops())
}
