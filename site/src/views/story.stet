// The title, and a line or two about what's happening.
import ../session

pub view Story() {
  live summary = session.world.reading.summary()
  live is_calm = session.world.reading.is_calm()

  <div class="story">
    <h1>"Routes Leaning on Nothing"</h1>
    <p class="summary" class.troubled={not @is_calm}>{@summary}</p>
  </div>
}
