// The viewer's pointer, and the deeds that it asks for. Places here are in the chart's units.
import shading { Vec2 }
import ./chart { Link, Place }
import ./deed { Deed }
import ./geometry
import ./tools { Tool }
import ./world { World }

// How far a tap may wobble. This is in CSS pixels, since a finger is no steadier on a small chart.
const tap_wobble: F32 = 8

// How near a link has to be for a tap to find it.
const link_reach: F32 = 3.5

const junction_reach: F32 = 6
const inspecting_reach: F32 = 3
pub const brush_radius: F32 = 9

// A held junction is given a parcel once in this many ticks.
const pouring_time = 5

// `is_tap` stays true until the pointer has moved away from where it went down.
data Press { from: Vec2, is_tap: Bool = true }

pub type Hand { pub tool: Tool = :cut, pub readonly at: Vec2? = none, press: Press? = none }

pub fn Hand.new() -> Hand { Hand {} }

pub fn Hand.put_down(edit self, at: Vec2) -> List<Deed> {
  (@at, @press) = (at, Press { from: at })
  if @tool.is_brush() { return brush(@tool, at, at) }
  place = place_near(at) else return []
  match @tool {
    :lighthouse => [:move_lighthouse(place)]
    :parcels => [:pour(place)]
    :restart => [:restart(place)]
    else => []
  }
}

// `scale` is how many CSS pixels there are to a unit.
pub fn Hand.move(edit self, world: World, to: Vec2, scale: F32) -> List<Deed> {
  previous = replace(edit @at, to) else to
  press = @press else return []
  if press.is_tap and (to - press.from).length() * scale < tap_wobble { return [] }
  @press = Press { from: press.from, is_tap: false }

  from = if press.is_tap { press.from } else { previous }
  if @tool.is_brush() { return brush(@tool, from, to) }
  if @tool == :cut { links_across(world, from, to).map(link => Deed.cut(link)) } else { [] }
}

pub fn Hand.lift(edit self, world: World) -> List<Deed> {
  drawn = @new_link()
  press = @press.take() else return []
  if drawn is some(link) {
    return if world.is_cut(link) { [:mend(link)] } else { [:build(link)] }
  }

  if @tool != :cut or not press.is_tap { return [] }
  link = link_near(world, press.from) else return []
  if world.is_cut(link) { [:mend(link)] } else { [:cut(link)] }
}

// Call this at each tick.
pub fn Hand.hold(self, world: World) -> List<Deed> {
  if @tool != :parcels or @press is none or world.network.now % pouring_time != 0 { return [] }
  if @at is some(at) and place_near(at) is some(place) { [:pour(place)] } else { [] }
}

// The junction that the pointer is resting on, unless it's busy there.
pub fn Hand.inspected(self) -> Place? {
  if @press is some(press) and not (@tool == :cut and press.is_tap) { return none }
  place_near(try @at, reach: inspecting_reach)
}

// The junction that a new link is being drawn from.
pub fn Hand.anchor(self) -> Place? {
  if @tool == :build { place_near(try @press?.from) } else { none }
}

pub fn Hand.new_link(self) -> Link? { Link { a: try @anchor(), b: try place_near(try @at) } }

pub fn Hand.drop_stroke(edit self) { @press = none }
pub fn Hand.leave(edit self) { (@at, @press) = (none, none) }

fn brush(tool: Tool, from: Vec2, to: Vec2) -> List<Deed> {
  Place.all
    .filter(place => geometry.distance_to_segment(place.at(), from, to) <= brush_radius)
    .map(place => Deed.paint(place, tool))
}

fn links_across(world: World, from: Vec2, to: Vec2) -> List<Link> {
  world.links().filter(link => geometry.segments_cross(from, to, link.a.at(), link.b.at()))
}

// On a junction, it would be anyone's guess which of its links was meant.
pub fn link_near(world: World, at: Vec2) -> Link? {
  if place_near(at, reach: inspecting_reach) is not none { return none }
  var nearest: Link? = none, least = link_reach
  for link in world.links() {
    distance = geometry.distance_to_segment(at, link.a.at(), link.b.at())
    if distance < least { (nearest, least) = (link, distance) }
  }

  nearest
}

pub fn place_near(at: Vec2, reach: F32 = junction_reach) -> Place? {
  Place.all.first_where(place => (place.at() - at).length() < reach)
}
