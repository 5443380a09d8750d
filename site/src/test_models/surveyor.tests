// A slow model of why Build refuses a link. It works in whole numbers.
import ../chart { Link, Place }

fn offset(from: Place, to: Place) -> (Int, Int) {
  ((to.x - from.x).to_int_clamped(), (to.y - from.y).to_int_clamped())
}

pub fn square_of_gap(a: Place, b: Place) -> Int {
  (x, y) = offset(a, b)
  x * x + y * y
}

// The square of a junction's distance from a link, times the square of the link's length.
fn clearance(place: Place, link: Link) -> Int {
  ((x, y), (across, down)) = (offset(link.a, place), offset(link.a, link.b))
  length = square_of_gap(link.a, link.b)
  if 0 < x * across + y * down < length { return (x * down - y * across).pow(2) }
  min(square_of_gap(place, link.a), square_of_gap(place, link.b)) * length
}

pub fn reason_against(link: Link, links: [Link]) -> Text? {
  if link.a == link.b { return none }
  if links.has(link) or links.has(Link { a: link.b, b: link.a }) {
    return "{link.a.title} and {link.b.title} are already linked."
  }

  length = square_of_gap(link.a, link.b)
  if length > 60 * 60 {
    return "{link.a.title} and {link.b.title} are too far apart to link."
  }

  others = Place.all.filter(place => place != link.a and place != link.b)
  nearest = try others.min_by(place => clearance(place, link))
  if clearance(nearest, link) * 4 >= 7 * 7 * length { return none }
  "That link would pass too near {nearest.title}."
}
