// The page: it steps the world 60 times a second, and draws it on each frame.
import browser
import gpu
import graphics
import shading { vec2 }
import ./picture/scene
import ./world { World }

const step_ms = 1000.0 / 60.0

var screen: HTMLCanvasElement? = none
var has_gpu: Bool? = none

// A browser may take its GPU away, as after a long sleep, and then have none for a while.
task find_gpu {
  loop {
    @has_gpu = await gpu.start()
    if @has_gpu == true {
      await gpu.lost()
      @has_gpu = none
    }

    await sleep(2s)
  }
}

task play {
  run while @screen is some(canvas)

  var world = World(:pillows, 1)
  opened_at = await Window.next_frame()
  var last_frame = opened_at, unspent = step_ms / 4.0
  loop {
    now = await Window.next_frame()

    // Steps are all the same length. A hidden tab gets no frames, so the gap is limited.
    unspent = min(unspent + now - last_frame, 4.25 * step_ms)
    last_frame = now

    // The world waits for a GPU that's been lost, and then goes on from where it was.
    if @has_gpu != true { continue }
    graphics.resize_to_display(canvas)
    size = vec2(F32(max(canvas.client_width, 1)), F32(max(canvas.client_height, 1)))
    while unspent >= step_ms {
      world.step()
      unspent -= step_ms
    }

    scene.draw(
      canvas,
      world,
      world.view(size, size.x / F32(canvas.width)),
      F32((now - opened_at) / 1000.0),
    )
  }
}

view Page() {
  <main>
    <canvas
      role="img"
      aria-label="A cross-section of colored beds of rock, bent by domes of salt."
      on.mount={@screen = element}
    ></canvas>
    if @has_gpu == false { <p>"This page needs WebGPU."</p> }
  </main>
}
