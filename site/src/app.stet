// The page: it finds a GPU, and then moves the world on and draws it at each frame.
import browser
import gpu
import graphics
import shading { vec2 }
import widgets/tooltips
import ./keys
import ./scene/scene { Scene }
import ./session
import ./views/account { Account }
import ./views/controls { Controls }
import ./views/graph { Graph }
import ./views/inspector { Inspector }
import ./views/labels { Labels }
import ./views/story { Story }
import ./views/toolbar { Toolbar }

var screen: HTMLCanvasElement? = none
var has_gpu: Bool? = none

// A browser may take its GPU away, as after a long sleep, and then have none for a while.
task find_gpu {
  loop {
    @has_gpu = await gpu.start()
    if @has_gpu == true {
      await gpu.lost()
      @has_gpu = none
    }

    await sleep(2s)
  }
}

task play {
  run while @has_gpu == true and @screen is some(canvas)

  var last_frame = await Window.next_frame()
  fit_to_window(canvas)
  var picture = Scene(canvas, session.stage)
  loop {
    now = await Window.next_frame()
    session.pass_time((now - last_frame) / 1000.0)
    session.linger(now)
    last_frame = now

    fit_to_window(canvas)
    if not picture.fits(canvas, session.stage) { picture = Scene(canvas, session.stage) }
    picture.draw(canvas, session.world, session.hand)
  }
}

fn fit_to_window(canvas: HTMLCanvasElement) {
  graphics.resize_to_display(canvas)
  session.resize(vec2(F32(max(canvas.client_width, 1)), F32(max(canvas.client_height, 1))))
}

view Page() {
  <main class="dark" on.keydown={keys.press(event)}>
    <canvas
      role="application"
      tabindex="0"
      aria-label="Six islands of junctions at night, shaded by how far each believes it is from the lighthouse."
      on.mount={@screen = element}
      on.pointerdown={session.press(event)}
      on.pointermove={session.move(event)}
      on.pointerup={session.lift(event)}
      on.pointercancel={session.leave(event)}
      on.pointerleave={session.leave(event)}
      on.keydown={session.key_down(event)}
      on.keyup={session.key_up(event)}
      on.blur={session.lose_focus()}
    ></canvas>
    if @has_gpu == false {
      <p class="no-gpu">"This page needs WebGPU."</p>
    } else {
      <Labels/>
      <header>
        <Story/>
        <div class="instruments"><Account/><Controls/></div>
      </header>
      <Graph/>
      <Toolbar/>
      <Inspector/>
      <tooltips.Tooltips/>
    }
  </main>
}
