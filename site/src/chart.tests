import ./rules/announcement { no_way }
import ./rules/survey

test "no two links cross, and none passes close to another junction" {
  for link in links {
    (from, to) = (link.a.at(), link.b.at())
    expect not links.any(other => geometry.segments_cross(from, to, other.a.at(), other.b.at()))
    expect Place.all.count(place => geometry.distance_to_segment(place.at(), from, to) < 8) == 2
  }
}

test "wherever the destination is put, every junction is within reach of it" {
  var web = network()
  for place in Place.all {
    web.move_destination(place.id())
    expect survey.true_distances(web).all(truth => truth is some(hops) and hops < no_way)
  }
}
