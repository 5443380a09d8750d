// Why a link was refused, or else what the timeline has to say. It takes the place of the tool's
// hint, so it covers no junction.
import ../notices
import ../session

pub view Notices() {
  <div class="notices">
    <div role="status">
      if session.refusal is some(reason) {
        <p class="refusal">{reason}</p>
      } else {
        for change in session.changes key change.place.name {
          <p class="change">{change.text()}</p>
        }
        if session.is_rushed {
          <p class="rushed">"This close, a remedy may not take hold in time."</p>
        }
      }
    </div>
    if session.refusal is none and notices.announcement(session.timeline) is some(announcement) {
      <p class="announcement">{announcement}</p>
    }
  </div>
}
