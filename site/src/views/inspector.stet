// A card beside the junction under the pointer, which shows what it has heard.
import widgets/floating
import ../chart { Place }
import ../session
import ../testimony

pub view Inspector() {
  live inspected = session.hand.inspected()

  if @inspected is some(place) { <Card place={place} key={place.name}/> }
}

view Card(place: Place) {
  live said = testimony.of(session.world.network, place)
  live at = session.stage.to_window(place.at())

  <floating.Panel
    id="inspector"
    anchor={:point(F64(@at.x), F64(@at.y))}
    placement={floating.Placement { side: :bottom, align: :center, gap: 44 }}
    popup_class="inspector"
  >
    <h2>{place.title}</h2>
    <p>{@said.belief}</p>
    if not @said.is_true { <p class="truth">{@said.truth}</p> }
    <ul>
      for order, heard in @said.claims key order {
        <li class.believed={heard.is_believed}>{heard.text}</li>
      }
    </ul>
  </floating.Panel>
}
