// Why a link was refused, or else what the timeline has to say. It takes the place of the tool's
// hint, so it covers no junction.
import ../session

pub view Notices() {
  live shown = session.board.notices(session.timeline)

  // The announcement counts down, so a screen reader isn't told of each change to it.
  <div class="notices">
    <div role="status">
      for notice in @shown {
        if notice.kind != :announcement { <p class={notice.kind.name}>{notice.text}</p> }
      }
    </div>
    if @shown.first_where(notice => notice.kind == :announcement) is some(announcement) {
      <p class="announcement">{announcement.text}</p>
    }
  </div>
}
