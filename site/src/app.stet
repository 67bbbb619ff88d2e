// The page: it steps the world 60 times a second, and draws it on each frame.
import browser
import gpu
import graphics
import shading { Camera2d, vec2 }
import ./picture/scene { Scene }
import ./rules/bark
import ./rules/world { World }

const step_seconds = 1.0 / 60.0

var screen: HTMLCanvasElement? = none
var has_gpu: Bool? = none

// A browser may take its GPU away, as after a long sleep, and then have none for a while.
task find_gpu {
  loop {
    @has_gpu = await gpu.start()
    if @has_gpu == true {
      await gpu.lost()
      @has_gpu = none
    }

    await sleep(2s)
  }
}

task play {
  run while @has_gpu == true and @screen is some(canvas)

  var world = World(1)
  var scene = Scene(world.bark)
  var last_frame = await Window.next_frame(), unspent = step_seconds / 4.0
  loop {
    now = await Window.next_frame()

    // Steps are all the same length. A hidden tab gets no frames, so the gap is limited.
    unspent += min((now - last_frame) / 1000.0, 0.1)
    last_frame = now
    while unspent >= step_seconds {
      world.step(F32(step_seconds))
      unspent -= step_seconds
    }

    graphics.resize_to_display(canvas, most_pixels: 2_500_000)
    size = vec2(F32(canvas.width) / F32(canvas.height), 1) * bark.size.y
    scene.draw(canvas, world, Camera2d { top_left: (bark.size - size) / 2, size })
  }
}

view Page() {
  <main>
    <canvas role="img" aria-label="A painted tree trunk" on.mount={@screen = element}></canvas>
    if @has_gpu == false { <p>"This page needs WebGPU."</p> }
  </main>
}
