// What lies over the chart: the islands' names, the count beside the pile, the rings round the
// junctions that changed at a stop, and the crosshair.
import icons { Icon }
import shading { Vec2, vec2 }
import ../chart { Island }
import ../session

pub view Labels() {
  live landed = session.world.traffic.landed()
  live ring_width = session.stage.ring_radius_in_pixels(:stop) * 2

  <div class="labels">
    if not session.stage.is_turned {
      for island in Island.all {
        <Label at={session.stage.to_window(vec2(island.x, island.y))} class="island">
          {island.title}
        </Label>
      }
    }
    <Label
      at={session.stage.to_window(chart.pile_at) + vec2(0, 4.6 * session.stage.scale + 12)}
      class="pile"
    >
      <b>{@landed.with_commas()}</b>" in the pile"
    </Label>
    for change in session.changes key change.place.name {
      <Label
        at={session.stage.to_window(change.place.at())}
        class="ring"
        style.width="{@ring_width}px"
      >
        ""
      </Label>
    }
    if session.is_aiming {
      <Label at={session.stage.to_window(session.crosshair_at)} class="crosshair">
        <Icon name={icons.crosshair}/>
      </Label>
    }
  </div>
}

pub view Label(at: Vec2, children: view(), ...span) {
  <span style.left="{at.x}px" style.top="{at.y}px" ...>children()</span>
}
