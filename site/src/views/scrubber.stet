// The timeline, with a mark for each edit, and the buttons that move along it.
import icons { Icon }
import ../notices
import ../rules/announcement { Tick, ticks_per_second }
import ../session
import ../world { head_start }

// A time on this chart, as in 1:05 or 1:05.50.
fn clock(tick: Tick, is_exact: Bool) -> Text {
  (seconds, ticks) = ((tick - head_start) / ticks_per_second, tick % ticks_per_second)
  hundredths = (ticks * 100 + ticks_per_second / 2) / ticks_per_second
  whole = "{seconds / 60}:{(seconds % 60).zero_pad(2)}"
  if is_exact and ticks != 0 { "{whole}.{hundredths.zero_pad(2)}" } else { whole }
}

// The slider counts in ticks, which would be too slow by the keys.
table seconds_for(key: Str) -> Int? {
  "ArrowLeft" or "ArrowDown" => -1
  "ArrowRight" or "ArrowUp"  => 1
  "PageDown"                 => -10
  "PageUp"                   => 10
  else                       => none
}

fn press(event: KeyEvent) {
  if event.ctrl or event.alt or event.meta { return }
  seconds = seconds_for(event.key) else return
  event.prevent_default()
  session.look_by(seconds * ticks_per_second)
}

pub view Scrubber() {
  live start = session.timeline.recording.start
  live now = session.timeline.present().network.now
  live shown = session.world.network.now
  live ago = notices.how_long_ago(session.timeline)
  live marks = session.timeline.stops.marks

  <div class="timeline panel" class.past={@ago is not none} role="group" aria-label="Going back">
    <button
      class="plain"
      aria-label="Step back"
      aria-disabled={not session.timeline.can_step_back()}
      data-tip="Step back"
      data-tip-keys=","
      data-tip-side="bottom"
      on.click={session.step_back()}
    >
      <Icon name={icons.step_back}/>
    </button>
    <button
      class="plain"
      aria-label="Step forward"
      data-tip="Step forward"
      data-tip-keys="."
      data-tip-side="bottom"
      on.click={session.step_forward()}
    >
      <Icon name={icons.step_forward}/>
    </button>
    <div class="track">
      <div class="times">
        <time>{clock(@start, session.is_paused)}</time>
        if @ago is some(ago) {
          <span><b>{ago}</b><time>{clock(@shown, session.is_paused)}</time></span>
        }
        <time>{clock(@now, session.is_paused)}</time>
      </div>
      <svg
        viewBox="{@start} 0 {max(@now - @start, 1)} 1"
        preserveAspectRatio="none"
        aria-hidden="true"
      >
        for order, mark in @marks key order {
          <path
            class="mark"
            class.begins-trouble={mark.cause is not none}
            d="M{mark.before.tick} 0v1"
          />
        }
      </svg>
      // The slider counts back from the present, so its value stays still while the world runs.
      <input
        type="range"
        aria-label="Timeline"
        aria-valuetext={@ago else "Now"}
        min={@start - @now}
        max="0"
        value={@shown - @now}
        on.pointerdown={session.pause()}
        on.input={session.drag_to(@now + value)}
        on.keydown={press(event)}
      />
    </div>
    <button
      class="plain now"
      aria-disabled={@ago is none}
      data-tip="Return to the present"
      data-tip-keys="End"
      data-tip-side="bottom"
      on.click={session.return_to_present()}
    >
      "Now"
    </button>
  </div>
}
