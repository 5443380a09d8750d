// The buttons that run the clock and open the logbook and the help.
import icons { Icon }
import ../session { Speed }
import ./help { Help }
import ./log { Log }

pub view Controls() {
  var shows_log = false
  var shows_help = false

  <div class="controls panel">
    <button
      class="plain"
      aria-label={if session.is_paused { "Play" } else { "Pause" }}
      data-tip={if session.is_paused { "Play" } else { "Pause" }}
      data-tip-keys="P"
      on.click={session.toggle_pause()}
    >
      <Icon name={if session.is_paused { icons.play } else { icons.pause }}/>
    </button>
    for speed in Speed.all {
      <button
        class="plain {speed.name}"
        aria-pressed={speed == session.speed}
        on.click={session.set_speed(speed)}
      >
        {speed.label}
      </button>
    }
    <button
      class="plain"
      aria-label="Start over"
      data-tip="Start over"
      on.click={session.start_over()}
    >
      <Icon name={icons.rotate_ccw}/>
    </button>
    <button class="plain" aria-label="Logbook" data-tip="Logbook" on.click={@shows_log = true}>
      <Icon name={icons.scroll_text}/>
    </button>
    <button class="plain" aria-label="Help" data-tip="Help" on.click={@shows_help = true}>
      <Icon name={icons.circle_question_mark}/>
    </button>
  </div>
  if @shows_help { <Help on.close={@shows_help = false}/> }
  if @shows_log { <Log on.close={@shows_log = false}/> }
}
