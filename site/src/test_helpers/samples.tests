// The links and islands that many tests use, and the ways to read a world without the page.
import ../chart { Link, Place }
import ../testimony
import ../world { World }

pub const spit_bridge = Link { a: :mill, b: :dune }
pub const tripod_bridge = Link { a: :well, b: :anvil }
pub const tangle_bridge = Link { a: :market, b: :bramble }

// No route uses this link, so cutting it costs nothing.
pub const idle_link = Link { a: :kettle, b: :ladle }

pub const spit = Place.all.filter(place => place.island == :spit)
pub const tripod = Place.all.filter(place => place.island == :tripod)
pub const tangle = Place.all.filter(place => place.island == :tangle)

// Each entry's title, oldest first.
pub fn titles(world: World) -> List<Text> { world.logbook.entries.map(entry => entry.title()) }

// Each entry's seconds, longest loop and parcels, oldest first.
pub fn figures(world: World) -> List<(Int, Int, Int)> {
  world.logbook.entries.map(entry => (entry.seconds(), entry.longest_loop, entry.dropped))
}

// What a junction believes, and then what each neighbor has told it.
pub fn testimony_of(world: World, place: Place) -> List<Text> {
  said = testimony.of(world.network, place)
  [said.belief] + said.claims.map(heard => heard.text)
}
