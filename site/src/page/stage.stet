// The canvas, and the loop that draws on it.
import browser
import gpu
import graphics
import extra/zoomable/buttons
import ../draw/scene { Highlights, draw_scene }
import ./camera
import ./plates { Plates }
import ./pointer
import ./state
import ./stillness { hold_scroll }
import ./viewport { closest_zoom }

// A hidden tab gets no frames, so a longer gap than this isn't caught up.
const longest_frame_seconds = 0.25

var screen: HTMLCanvasElement? = none
var has_gpu: Bool? = none

// A browser may take its GPU away, as after a long sleep, and then have none for a while.
task find_gpu {
  loop {
    @has_gpu = await gpu.start()
    if @has_gpu == true {
      await gpu.lost()
      @has_gpu = none
    }

    await sleep(2s)
  }
}

task play {
  run while @has_gpu == true and @screen is some(canvas)

  var last_frame = await Window.next_frame()
  loop {
    now = await Window.next_frame()
    hold_scroll()
    state.pass_time(min((now - last_frame) / 1000.0, longest_frame_seconds))
    last_frame = now
    graphics.resize_to_display(canvas)
    camera.resize(F64(max(canvas.client_width, 1)), F64(max(canvas.client_height, 1)))
    highlights = Highlights { ..state.highlights(), stroke: pointer.shown_stroke }
    draw_scene(canvas, camera.viewport.camera(), state.world, highlights)
  }
}

pub view Stage() {
  <section class="stage" aria-label="Factory floor" on.keydown={camera.press_key(event)}>
    <canvas
      role="img"
      aria-label="Benches joined by belts, which bring bins of parts together into bicycles."
      on.mount={@screen = element}
      class.pointing={pointer.is_over_something}
      on.pointerdown={pointer.press(event)}
      on.pointermove={pointer.move(event)}
      on.pointerup={pointer.lift(event)}
      on.pointercancel={pointer.cancel(event)}
      on.wheel.prevent={camera.turn_wheel(event)}
    ></canvas>
    if @has_gpu == true {
      <Plates/>
      <buttons.Buttons
        can_zoom_in={camera.viewport.zoom.scale < closest_zoom}
        can_zoom_out={camera.viewport.zoom.scale > 1.0}
        on.zoom={camera.zoom_by(value)}
      />
    } else if @has_gpu == false {
      <p class="alert">"This page needs a browser that has WebGPU."</p>
    }
  </section>
}
