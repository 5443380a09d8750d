// The title, the tour's caption, and a line about what's happening now.
import ../lessons
import ../session

pub view Story() {
  live caption = session.timeline.caption()
  live has_tour = session.timeline.agenda.tour is not none
  live seen = session.world.reading()

  <div class="story">
    <div class="title">
      <h1>"Routes Leaning on Nothing"</h1>
      if @caption is some(caption) {
        <span>"Tour, {caption.lesson + 1} of {lessons.all.size}"</span>
      }
      if @has_tour {
        <button class="plain" on.click={session.skip_lesson()}>"Next"</button>
        <button class="plain" on.click={session.end_tour()}>"Explore"</button>
      } else {
        <button class="plain" data-tip="Starts over" on.click={session.start_tour()}>
          "Take the tour"
        </button>
      }
    </div>
    <p class="caption" role="status">{@caption?.text else ""}</p>
    <p class="summary" class.troubled={not @seen.is_calm()}>{@seen.summary()}</p>
  </div>
}
