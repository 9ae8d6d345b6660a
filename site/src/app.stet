// The page, which moves the world on and draws it at each frame.
import browser
import gpu
import graphics
import ./world { World }

// A hidden tab gets no frames, and the town doesn't try to make up the time.
const longest_frame_seconds = 0.25

var screen: HTMLCanvasElement? = none
var has_gpu: Bool? = none

// A browser may take its GPU away, as after a long sleep, and then have none for a while. The world
// keeps nothing there between frames, so it loses nothing.
task find_gpu {
  loop {
    @has_gpu = await gpu.start()
    if @has_gpu == true {
      await gpu.lost()
      @has_gpu = none
    }

    await sleep(2s)
  }
}

task play {
  run while @screen is some(canvas)

  var world = World.new(1)
  var last_frame = await Window.next_frame()
  loop {
    now = await Window.next_frame()
    seconds = min((now - last_frame) / 1000.0, longest_frame_seconds)
    last_frame = now
    if @has_gpu != true { continue }

    graphics.resize_to_display(canvas)
    world.resize(F32(max(canvas.width, 1)) / F32(max(canvas.height, 1)))
    world.step(F32(seconds))
    world.draw(canvas)
  }
}

view Page() {
  <main>
    <canvas
      role="img"
      aria-label="A hillside city above a bay, where painted trucks pick up people on foot."
      on.mount={@screen = element}
    ></canvas>
    if @has_gpu == false { <p>"This page needs WebGPU."</p> }
  </main>
}
