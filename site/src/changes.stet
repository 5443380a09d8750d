// How junctions' distances and directions differ from one moment to the next.
import ./chart { Place }
import ./rules/announcement { Distance, JunctionId, no_way }
import ./rules/network { Network }

// A route without its sequence number, which changes all the time and isn't shown.
pub data Way { distance: Distance, via: JunctionId? }

pub data Change { place: Place, was: Way, now: Way }

pub fn ways_of(network: Network) -> List<Way> {
  network.junctions.map(junction => Way {
    distance: junction.mind.route.distance,
    via: junction.mind.route.via,
  })
}

pub fn since(before: [Way], network: Network) -> List<Change> {
  var found = List<Change>()
  for id, now in ways_of(network) {
    if now != before[id] {
      found.push(Change { place: chart.place_of(id), was: before[id], now })
    }
  }

  found
}

pub fn Change.text(self) -> Text { "{@place.title}: was {@was.text()}, now {@now.text()}" }

fn Way.text(self) -> Text {
  if @via is some(via) { return "{@distance} by {chart.place_of(via).title}" }
  if @distance == no_way { "no way" } else { "the lighthouse" }
}
