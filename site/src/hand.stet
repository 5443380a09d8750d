// The viewer's pointer, and the deeds that it asks for. Places here are in the chart's units.
import shading { Vec2 }
import ./chart { Link, Place }
import ./deed { Deed }
import ./geometry
import ./tools { Brush, Tool }
import ./world { World }

// How far a tap may wobble. This is in CSS pixels, since a finger is no steadier on a small chart.
const tap_wobble: F32 = 8

// A finger that stays this many milliseconds is asking for a card, and gets the nearest junction's
// within this many CSS pixels.
const long_press_time = 500.0
const long_press_reach: F32 = 24

// How near a link has to be for a tap to find it.
const link_reach: F32 = 3.5

// How near a junction has to be for a tool to pick it, and for its card to open.
const picking_reach: F32 = 6
const inspecting_reach: F32 = 3
pub const brush_radius: F32 = 9

// A junction that's pressed with Parcels is given one once in this many ticks.
const pouring_time = 5

// A press is a drag once the pointer has moved away from where it went down. Until then it's a tap,
// or a finger's long press, which may have found a junction.
type Stroke = tap | long_press(Place?) | drag

// Only a finger has a `touched_at`, which is in the browser's milliseconds.
data Press { from: Vec2, touched_at: F64?, stroke: Stroke = :tap }

// Letting go may ask for a deed, or say why no link was built.
pub type Release = deed(Deed) | refusal(Text)

pub type Hand { pub tool: Tool = :cut, pub readonly at: Vec2? = none, press: Press? = none }

pub fn Hand.new() -> Hand { Hand {} }

pub fn Hand.put_down(edit self, at: Vec2, touched_at: F64? = none) -> List<Deed> {
  (@at, @press) = (at, Press { from: at, touched_at })
  if Brush.of(@tool) is some(brush) { return paint(brush, at, at) }
  place = place_near(at) else return []
  match @tool {
    :lighthouse => [:move_lighthouse(place)]
    :parcels => [:pour(place)]
    :restart => [:restart(place)]
    else => []
  }
}

// `scale` is how many CSS pixels there are to a unit.
pub fn Hand.move(edit self, world: World, to: Vec2, scale: F32) -> List<Deed> {
  previous = replace(edit @at, to) else to
  press = @press else return []
  if press.stroke != :drag and (to - press.from).length() * scale < tap_wobble { return [] }
  @press = Press { ..press, stroke: :drag }

  from = if press.stroke == :drag { previous } else { press.from }
  if Brush.of(@tool) is some(brush) { return paint(brush, from, to) }
  if @tool == :cut { links_across(world, from, to).map(link => Deed.cut(link)) } else { [] }
}

// Call this at each frame, and just before lifting, with the time in the browser's milliseconds.
pub fn Hand.linger(edit self, now: F64, scale: F32) {
  edit press = @press else return
  touched_at = press.touched_at else return
  if press.stroke == :tap and now - touched_at >= long_press_time {
    press.stroke = :long_press(place_near(@at else press.from, reach: long_press_reach / scale))
  }
}

pub fn Hand.is_long_press(self) -> Bool { @press?.stroke is some(:long_press(_)) }

pub fn Hand.lift(edit self, world: World) -> Release? {
  drawn = @new_link()
  press = @press.take() else return none
  if drawn is some(link) {
    joining = deed.joining(link, world)
    return if joining.changes(world) { :deed(joining) } else { :refusal(try why_not(link, world)) }
  }

  if @tool != :cut or press.stroke != :tap { return none }
  link = try link_near(world, press.from)
  :deed(if world.is_cut(link) { :mend(link) } else { :cut(link) })
}

// There's no reason to give for a drag that ends where it began.
fn why_not(link: Link, world: World) -> Text? {
  ends = "{link.a.title} and {link.b.title}"
  if world.has_link(link) { return "{ends} are already linked." }
  match try link.obstacle() {
    :too_far => "{ends} are too far apart to link."
    :too_near(place) => "That link would pass too near {place.title}."
  }
}

// Call this at each tick.
pub fn Hand.keep_pouring(self, world: World) -> List<Deed> {
  if @tool != :parcels or @press is none or world.network.now % pouring_time != 0 { return [] }
  if @at is some(at) and place_near(at) is some(place) { [:pour(place)] } else { [] }
}

// The junction that the pointer is resting on, unless it's busy there.
pub fn Hand.inspected(self) -> Place? {
  if @press is some(press) {
    if @tool != :cut or press.stroke == :drag { return none }
    if press.stroke is :long_press(some(place)) { return place }
  }

  place_near(try @at, reach: inspecting_reach)
}

// The junction that a new link is being drawn from.
pub fn Hand.anchor(self) -> Place? {
  if @tool == :build { place_near(try @press?.from) } else { none }
}

pub fn Hand.new_link(self) -> Link? { Link { a: try @anchor(), b: try place_near(try @at) } }

pub fn Hand.drop_stroke(edit self) { @press = none }
pub fn Hand.leave(edit self) { (@at, @press) = (none, none) }

fn paint(brush: Brush, from: Vec2, to: Vec2) -> List<Deed> {
  Place.all
    .filter(place => geometry.distance_to_segment(place.at(), from, to) <= brush_radius)
    .map(place => Deed.paint(place, brush))
}

fn links_across(world: World, from: Vec2, to: Vec2) -> List<Link> {
  world.links().filter(link => geometry.segments_cross(from, to, link.a.at(), link.b.at()))
}

// On a junction, it would be anyone's guess which of its links was meant.
pub fn link_near(world: World, at: Vec2) -> Link? {
  if place_near(at, reach: inspecting_reach) is not none { return none }
  geometry.nearest(world.links(), link_reach, link => link.distance_from(at))
}

pub fn place_near(at: Vec2, reach: F32 = picking_reach) -> Place? {
  geometry.nearest(Place.all, reach, place => (place.at() - at).length())
}
