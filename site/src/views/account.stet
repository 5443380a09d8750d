// The account of the parcels, written as the sum that always holds.
import ../session

pub view Account() {
  live sent = session.world.traffic.post.sent
  live traveling = session.world.traffic.post.parcels.size
  live delivered = session.world.traffic.post.delivered
  live dropped = session.world.traffic.post.dropped

  <dl class="account" aria-label="Parcels">
    <Figure name="sent" count={@sent}/>
    <Figure name="delivered" count={@delivered}/>
    <Figure name="traveling" count={@traveling}/>
    <Figure name="dropped" count={@dropped}/>
  </dl>
}

view Figure(name: Literal, count: Int) {
  <div class={name}><dt>{name}</dt><dd>{count.with_commas()}</dd></div>
}
