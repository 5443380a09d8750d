// The title, the tour's caption, and a line about what's happening now.
import ../lessons
import ../session

pub view Story() {
  live caption = session.tour.map(playing => playing.caption(session.world))
  live number = session.tour?.number
  live seen = session.world.reading()

  <div class="story">
    <div class="title">
      <h1>"Routes Leaning on Nothing"</h1>
      if @number is some(number) {
        <span>"Tour, {number + 1} of {lessons.all.size}"</span>
        <button class="plain" on.click={session.skip_lesson()}>"Next"</button>
        <button class="plain" on.click={session.end_tour()}>"Explore"</button>
      } else {
        <button class="plain" data-tip="Starts over" on.click={session.start_tour()}>
          "Take the tour"
        </button>
      }
    </div>
    <p class="caption" role="status">{@caption else ""}</p>
    <p class="summary" class.troubled={not @seen.is_calm()}>{@seen.summary()}</p>
  </div>
}
