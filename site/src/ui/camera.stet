// The part of the world that's in view, and the wheel, the keys and the buttons that move it.
import browser
import extra/gestures { Motion }
import extra/zoomable/buttons
import ./viewport { Viewport }

pub var in_view = Viewport { width: 1.0, height: 1.0 }

pub fn measure(canvas: HTMLCanvasElement) {
  @in_view.width = F64(max(canvas.client_width, 1))
  @in_view.height = F64(max(canvas.client_height, 1))
}

pub fn reset() { @in_view.zoom = none }

pub fn move(motion: Motion) { @in_view.zoom = @in_view.zoom_after(motion) }

pub fn follow_wheel(event: PointerEvent) { move(gestures.wheel(event, always_zooms: true)) }

pub fn follow_key(event: KeyEvent) {
  if gestures.key(event, @in_view.width, @in_view.height) is some(motion) { move(motion) }
}

pub view ZoomButtons() {
  <buttons.Buttons
    can_zoom_in={@in_view.can_zoom_in()}
    can_zoom_out={@in_view.can_zoom_out()}
    on.zoom={move(Motion { x: @in_view.width / 2.0, y: @in_view.height / 2.0, scale: value })}
  />
}
