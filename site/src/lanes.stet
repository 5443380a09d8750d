// The shape of the lane from each junction to each neighbor. A lane lies along its link until it's
// part of a loop, and then it bows out so that the loop looks like the circle that it is.
import math { pi }
import shading { mix }
import ./arc { Arc }
import ./chart
import ./rules/announcement { JunctionId }
import ./rules/loops { Loop, steps_of }

// Only the lanes that aren't straight are listed.
pub type Lanes { bows: Map<(JunctionId, JunctionId), F32> = Map() }

pub fn Lanes.new() -> Lanes { Lanes {} }

pub fn Lanes.arc(self, from: JunctionId, to: JunctionId) -> Arc {
  Arc {
    from: chart.place_of(from).at(),
    to: chart.place_of(to).at(),
    bow: @bows.get((from, to)) else 0,
  }
}

pub fn Lanes.follow(edit self, loops: [Loop]) {
  var wanted = Map<(JunctionId, JunctionId), F32>()
  for members in loops {
    for step in steps_of(members) {
      wanted[step] = outward_bow(members)
      if not @bows.has(step) { @bows[step] = 0 }
    }
  }

  for step, edit bow in @bows { bow = mix(bow, wanted.get(step) else 0, 0.1) }
  @bows.retain((_, bow) => bow.abs() > 0.005)
}

// The sign of the area that a loop encloses says which way round it goes, and so which side is out.
fn outward_bow(members: Loop) -> F32 {
  var area: F32 = 0
  for (from, to) in steps_of(members) {
    area += chart.place_of(from).at().cross(chart.place_of(to).at())
  }

  angle = min(F32(pi) / F32(members.size), 1.25)
  if area > 0 { -angle } else { angle }
}
