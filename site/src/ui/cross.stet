// The cross that stands in for the pointer, for someone who uses only the keys.
import icons { Icon }
import ./aim { Aim, Way }
import ./brush { Brush }
import ./camera
import ./hand
import ./paint_box
import ./pointer
import ./stage
import ./taps

// It appears when a key moves it or reaches for a moth, and goes when a pointer is pressed. While
// it's hidden, the keys aim at the middle.
var shown_at: Aim? = none
live at = @shown_at else Aim {}

// This numbers the times that Shift is down, so that Undo can tell one from the next.
var shifts = 0

pub fn hide() { @shown_at = none }

pub fn tap(now_ms: F64) {
  taps.tap(@at.x * camera.in_view.width, @at.y * camera.in_view.height, now_ms)
}

pub fn pick_up_or_put_down() {
  if pointer.is_carrying { return }
  if hand.is_closed { return hand.let_go() }

  @shown_at = @at
  hand.pick_up(@at)
}

pub fn move(way: Way, is_painting: Bool) {
  if is_painting and stage.is_trial_on { return }

  (from, shown) = (@at, camera.in_view)
  to = from.moved(way, shown)
  @shown_at = to
  if not pointer.is_carrying { hand.move_to(to) }
  if is_painting and to != from and paint_box.paint is some(pattern) {
    var brush = Brush { pattern, width: paint_box.width, tip: from.place(shown) }
    if brush.pull(to.place(shown)) is some(stroke) { stage.send(:paint(stroke, :keys(@shifts))) }
  }
}

// Hears each key go down and come up, since either may happen while the page hasn't the focus.
pub fn follow_shift(event: KeyEvent) {
  if event.key == "Shift" and not event.repeat { @shifts += 1 }
}

pub view Cross() {
  if @shown_at is some(shown_at) {
    <span class="cross" style.left="{shown_at.x * 100.0}%" style.top="{shown_at.y * 100.0}%">
      // It opens into a frame, so that it doesn't hide the moth that it carries.
      <Icon name={if hand.is_closed { icons.scan } else { icons.plus }}/>
    </span>
  }
}
