// Finds a GPU, and draws the world with it, through her own eyes or a bird's.
import browser
import gpu
import graphics
import ../picture/scene { Scene }
import ../rules/bird { Species }
import ../rules/world { World }
import ./camera

// This is none until the browser has answered.
pub var has_gpu: Bool? = none
var was_gpu_lost = false

pub var eyes: Species? = none

pub fn toggle_eyes(species: Species) {
  @eyes = if @eyes == species { none } else { species }
}

// A browser may take its GPU away, as after a long sleep, and then have none for a while.
task find_gpu {
  loop {
    @has_gpu = await gpu.start()
    if @has_gpu == true {
      await gpu.lost()
      (@has_gpu, @was_gpu_lost) = (none, true)
    }

    await sleep(2s)
  }
}

// Only the scene is on the GPU, so losing that doesn't lose anyone's painting.
pub fn draw(edit scene: Scene?, canvas: HTMLCanvasElement, world: World) {
  // A hidden tab can lose its GPU and find it again between one frame and the next.
  if replace(edit @was_gpu_lost, false) { scene = none }
  if @has_gpu == true and scene is none { scene = Scene(world.bark) }
  if edit scene is some(ready) {
    graphics.resize_to_display(canvas, most_pixels: 2_500_000)
    ready.draw(canvas, world, camera.in_view.camera(), @eyes)
  }
}
