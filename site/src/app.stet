// The page: it finds a GPU, and moves the world on and draws it at each frame.
import browser
import gpu
import graphics
import ./camera { Camera }
import ./draw/painter
import ./meadow/weather { Weather }

var screen: HTMLCanvasElement? = none
var has_gpu: Bool? = none

// A browser may take its GPU away, as after a long sleep, and then have none for a while.
task find_gpu {
  loop {
    @has_gpu = await gpu.start()
    if @has_gpu == true {
      await gpu.lost()
      @has_gpu = none
    }

    await sleep(2s)
  }
}

task play {
  run while @has_gpu == true and @screen is some(canvas)

  var camera = Camera()
  loop {
    now = await Window.next_frame()
    graphics.resize_to_display(canvas)
    camera.resize(F32(canvas.width) / F32(max(canvas.height, 1)))
    painter.draw(canvas, camera, Weather { time: F32(now / 1000.0) })
  }
}

view Page() {
  <main>
    <canvas
      role="img"
      aria-label="A meadow by a lake with three islands."
      on.mount={@screen = element}
    ></canvas>
    if @has_gpu == false { <p>"This page needs WebGPU."</p> }
  </main>
}
