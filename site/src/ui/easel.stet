// The canvas and what lies over it. It only passes each event on to the module that deals with it.
import browser
import ./camera
import ./cross { Cross }
import ./display
import ./pointer
import ./stage
import ./taps

pub view Easel() {
  <div class="easel">
    <canvas
      role="img"
      aria-label="A painted tree trunk, where moths hide and birds hunt them."
      tabindex="0"
      on.mount={stage.mount(element)}
      on.pointerdown={pointer.hear(:down, event)}
      on.pointermove={pointer.hear(:move, event)}
      on.pointerup={
        taps.hear_release_on_tree(event)
        pointer.hear(:up, event)
      }
      on.pointercancel={pointer.hear(:cancel, event)}
      on.contextmenu={pointer.hear_context_menu(event)}
      on.wheel.prevent={camera.follow_wheel(event)}
      on.keydown={camera.follow_key(event)}
    ></canvas>
    <Cross/>
    <taps.Count/>
    <camera.ZoomButtons/>
    if display.has_gpu == false {
      <p class="no-gpu">"This page needs a browser with WebGPU."</p>
    }
  </div>
}
