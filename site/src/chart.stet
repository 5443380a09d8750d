// The islands, their junctions and the links between them. Each island has a shape that teaches
// something different when its bridge is cut. Places are in the chart's own units, with y down.
import shading { Vec2, vec2 }
import ./geometry
import ./rules/announcement { JunctionId }
import ./rules/network { Network }
import ./rules/wire { Length }

pub const size = vec2(184, 100)

// Where the parcels that run out of hops are heaped.
pub const pile_at = vec2(163, 86)

// An island's x and y are where its name is written.
pub table Island | title: Str     | x: F32 | y: F32 {
  home           | "Home Island"  | 87     | 13
  spit           | "The Spit"     | 49     | 33
  tripod         | "The Tripod"   | 20     | 63
  tangle         | "The Tangle"   | 163    | 47
  long_way       | "The Long Way" | 125    | 92
  atoll          | "The Atoll"    | 93     | 96
}

pub table Place | title: Str | island: Island | x: F32 | y: F32 {
  harbor        | "Harbor"   | :home          | 89     | 44
  mill          | "Mill"     | :home          | 74     | 35
  chapel        | "Chapel"   | :home          | 85     | 24
  market        | "Market"   | :home          | 101    | 33
  forge         | "Forge"    | :home          | 104    | 50
  orchard       | "Orchard"  | :home          | 88     | 59
  well          | "Well"     | :home          | 73     | 49

  dune          | "Dune"     | :spit          | 54     | 24
  marram        | "Marram"   | :spit          | 40     | 19
  shingle       | "Shingle"  | :spit          | 26     | 21
  point         | "Point"    | :spit          | 14     | 29

  anvil         | "Anvil"    | :tripod        | 49     | 49
  kettle        | "Kettle"   | :tripod        | 36     | 43
  ladle         | "Ladle"    | :tripod        | 37     | 58
  spout         | "Spout"    | :tripod        | 23     | 48

  bramble       | "Bramble"  | :tangle        | 125    | 27
  thistle       | "Thistle"  | :tangle        | 131    | 13
  gorse         | "Gorse"    | :tangle        | 140    | 25
  nettle        | "Nettle"   | :tangle        | 137    | 39
  briar         | "Briar"    | :tangle        | 146    | 10
  teasel        | "Teasel"   | :tangle        | 155    | 21
  burdock       | "Burdock"  | :tangle        | 153    | 37
  ivy           | "Ivy"      | :tangle        | 168    | 30
  holly         | "Holly"    | :tangle        | 168    | 13

  ferry         | "Ferry"    | :long_way      | 124    | 62
  cairn         | "Cairn"    | :long_way      | 139    | 60
  tarn          | "Tarn"     | :long_way      | 154    | 57
  scree         | "Scree"    | :long_way      | 133    | 74
  heath         | "Heath"    | :long_way      | 119    | 81
  stile         | "Stile"    | :long_way      | 105    | 85

  coral         | "Coral"    | :atoll         | 68     | 74
  conch         | "Conch"    | :atoll         | 82     | 81
  pearl         | "Pearl"    | :atoll         | 73     | 92
  cowrie        | "Cowrie"   | :atoll         | 56     | 91
  urchin        | "Urchin"   | :atoll         | 52     | 77
}

pub fn Place.id(self) -> JunctionId { Int(self) }
pub fn Place.at(self) -> Vec2 { vec2(@x, @y) }

pub fn place_of(id: JunctionId) -> Place { Place.all[id] }

pub data Link { a: Place, b: Place }

pub fn Link.title(self) -> Text { "{@a.title}–{@b.title}" }
pub fn Link.is_bridge(self) -> Bool { @a.island != @b.island }
pub fn Link.middle(self) -> Vec2 { @a.at().mix(@b.at(), 0.5) }

pub fn Link.distance_from(self, at: Vec2) -> F32 {
  geometry.distance_to_segment(at, @a.at(), @b.at())
}

// A new link may not be so long, or pass so near a third junction, that it's hard to follow.
pub const longest_link: F32 = 60
pub const least_clearance: F32 = 3.5

pub type Obstacle = too_far | too_near(Place)

pub fn Link.obstacle(self) -> Obstacle? {
  if (@b.at() - @a.at()).length() > longest_link { return :too_far }
  others = Place.all.filter(place => place != @a and place != @b)
  :too_near(try geometry.nearest(others, least_clearance, place => @distance_from(place.at())))
}

pub fn Link.is_buildable(self) -> Bool { @a != @b and @obstacle() is none }

// Each road is a list of the places that it passes through.
const roads: List<List<Place>> = [
  [:harbor, :mill, :chapel, :market, :forge, :orchard, :well, :mill],
  [:market, :harbor, :orchard],
  [:mill, :dune, :marram, :shingle, :point],
  [:well, :anvil, :kettle, :ladle, :anvil],
  [:kettle, :spout],
  [
    :market, :bramble, :thistle, :briar, :teasel, :ivy, :burdock, :nettle, :bramble, :gorse,
    :thistle,
  ],
  [:nettle, :gorse, :teasel, :holly],
  [:teasel, :burdock],
  [:forge, :ferry, :cairn, :tarn],
  [:cairn, :scree, :heath, :stile, :conch],
  [:ferry, :scree],
  [:orchard, :coral, :urchin, :cowrie, :pearl, :conch, :coral],
]

pub const links: List<Link> = roads.flat_map(road => links_along(road))

fn links_along(road: [Place]) -> List<Link> {
  List.filled_by(road.size - 1, at => Link { a: road[at], b: road[at + 1] })
}

// Announcements all travel at one speed, so a longer link takes longer.
pub fn Link.crossing_time(self) -> Length {
  ((@a.at() - @b.at()).length() * 3.4).to_int_clamped(1, 1000)
}

// The chart's network, before anyone has said anything.
pub fn network() -> Network {
  var web = Network(Place.all.size, Place.harbor.id())
  for link in links { web.link(link.a.id(), link.b.id(), link.crossing_time()) }
  web
}
