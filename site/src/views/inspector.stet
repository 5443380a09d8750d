// A card beside the junction under the pointer, which shows what it has heard. The chart marks that
// junction, and names the neighbors that it has heard it from.
import widgets/floating
import ../chart { Place }
import ../neighborhood
import ../session
import ../testimony
import ./labels { Label }

pub view Inspector() {
  live inspected = session.hand.inspected()

  if @inspected is some(place) { <Card place={place} key={place.name}/> }
}

view Card(place: Place) {
  live said = testimony.of(session.world.network, place)
  live neighbors = @said.claims.map(heard => heard.neighbor)
  live area = neighborhood.kept_clear(session.stage, place, @neighbors)

  // There's most room to spare along the chart's length.
  live side: floating.Side = if session.stage.is_turned { :bottom } else { :right }
  live mark_width = session.stage.ring_radius_in_pixels(:open_card) * 2

  <div class="labels">
    <Label at={session.stage.to_window(place.at())} class="inspected" style.width="{@mark_width}px">
      ""
    </Label>
    for heard in @said.claims key heard.neighbor.name {
      <Label
        at={neighborhood.name_at(session.stage, place, heard.neighbor)}
        class="neighbor"
        class.relied-on={heard.is_believed}
      >
        {heard.neighbor.title}
      </Label>
    }
  </div>

  // This is unseen, and is only there for the card to stay out of.
  <div
    id="neighborhood"
    style.left="{@area.top_left.x}px"
    style.top="{@area.top_left.y}px"
    style.width="{@area.size.x}px"
    style.height="{@area.size.y}px"
  ></div>
  <floating.Panel
    id="inspector"
    anchor={:element("#neighborhood")}
    placement={floating.Placement { side: @side, align: :center, gap: 10 }}
    popup_class="inspector"
  >
    <h2>{place.title}</h2>
    <p>{@said.belief}</p>
    if @said.truth is some(truth) { <p class="truth">{truth}</p> }
    <ul>
      for order, heard in @said.claims key order {
        <li class.believed={heard.is_believed}>{heard.text}</li>
      }
    </ul>
  </floating.Panel>
}
