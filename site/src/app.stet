// The page: it finds a GPU, and draws the map on each frame.
import browser
import gpu
import graphics
import ./draw/scene { Scene }
import ./session
import ./viewport { Viewport }

var screen: HTMLCanvasElement? = none
var has_gpu: Bool? = none

// A browser may take its GPU away, as after a long sleep, and then have none for a while.
task find_gpu {
  loop {
    @has_gpu = await gpu.start()
    if @has_gpu == true {
      await gpu.lost()
      @has_gpu = none
    }

    await sleep(2s)
  }
}

task play {
  run while @has_gpu == true and @screen is some(canvas)

  var scene = Scene(), last_frame = await Window.next_frame()
  loop {
    graphics.resize_to_display(canvas)
    viewport = Viewport { width: F64(canvas.client_width), height: F64(canvas.client_height) }
    scene.draw(canvas, viewport.camera(), session.town.post, F32(session.lag))

    // A hidden tab gets no frames, so the gap is limited.
    now = await Window.next_frame()
    session.pass_time(min(now - last_frame, 100.0) / 1000.0)
    last_frame = now
  }
}

view Page() {
  <main>
    <canvas role="img" aria-label="A brass map of a city" on.mount={@screen = element}></canvas>
    if @has_gpu == false { <p>"This page needs WebGPU."</p> }
  </main>
}
