// The canvas, and what the pointer and the keys do on it.
import browser
import icons { Icon }
import extra/gestures
import ./aim { Aim, Way }
import ./brush { Brush }
import ./camera
import ./display
import ./hand
import ./paint_box
import ./stage
import ./taps

const hold_time = 500ms

type Touch = press | hold | drag | lift | cancel

var pointers = gestures.Pointers.new()
var in_hand: Brush? = none

// Whether the latest press will be a tap if it goes nowhere.
var may_tap = false

// The pointer that picked up a moth. Until it lifts it does nothing else, even if the moth has
// gone.
var carrier: Int? = none

// These number the drags and the holds of Shift, so that Undo can tell one from the next.
var drags = 0
var holds = 0

// It appears in the middle when a key moves it or reaches for a moth, and goes when a pointer is
// pressed.
var cross: Aim? = none

// Only the next frame can tell whether a hold found a moth. What the pointer does meanwhile waits
// for that, since it's a tap or a drag if there was none.
action hear(touch: Touch, event: PointerEvent) {
  queue if running

  match touch {
    :press => press(event)
    :hold => {
      hand.pick_up(aim_of(event))
      if await hand.finds_a_moth() { @carrier = event.id }
    }
    :drag => drag(event)
    :lift => lift(event)
    :cancel => cancel(event)
  }
}

action time_hold(event: PointerEvent) {
  restart if running

  await sleep(hold_time)
  hear(:hold, event)
}

fn aim_of(event: PointerEvent) -> Aim { Aim.of_pixel(event.x, event.y, camera.in_view) }

// One pointer paints. A second finger puts the brush down, and moves the view instead, as any drag
// does in a trial. It's ignored while the first carries a moth.
fn press(event: PointerEvent) {
  if @carrier is some(id) and id != event.id { return }

  let_go()
  @pointers.press(event)
  (@in_hand, @cross) = (none, none)
  @may_tap = taps.may_tap(event)
  @drags += 1
  time_hold.stop()
  if @pointers.count() != 1 or event.button != 0 { return }

  if paint_box.paint is none { time_hold(event) }
  if paint_box.paint_to_use is some(pattern) {
    tip = camera.in_view.place_at(event.x, event.y)
    @in_hand = Brush { pattern, width: paint_box.width, tip }
  }
}

fn drag(event: PointerEvent) {
  if @carrier == event.id { return hand.move_to(aim_of(event)) }

  motion = @pointers.move(event) else return
  time_hold.stop()
  var held = @in_hand else return camera.move(motion)
  stroke = held.pull(camera.in_view.place_at(event.x, event.y)) else return
  stage.send(:paint(stroke, :drag(@drags)))
  @in_hand = held
}

fn lift(event: PointerEvent) {
  time_hold.stop()
  is_tap = @pointers.lift(event)
  if @carrier == event.id {
    hand.move_to(aim_of(event))
    let_go()
  } else if is_tap and @may_tap {
    taps.tap(event.x, event.y, event.time_stamp)
  }
}

fn cancel(event: PointerEvent) {
  time_hold.stop()
  @pointers.cancel(event)
  if @carrier == event.id { let_go() }
}

fn let_go() {
  hand.let_go()
  @carrier = none
}

pub fn tap_at_cross(now_ms: F64) {
  (at, shown) = (@cross else Aim {}, camera.in_view)
  taps.tap(at.x * shown.width, at.y * shown.height, now_ms)
}

pub fn pick_up_or_put_down() {
  if @carrier is not none { return }
  if hand.is_closed { return hand.let_go() }

  at = @cross else Aim {}
  @cross = at
  hand.pick_up(at)
}

pub fn move_cross(way: Way, is_painting: Bool) {
  if is_painting and stage.is_trial_on { return }

  (from, shown) = (@cross else Aim {}, camera.in_view)
  to = from.moved(way, shown)
  @cross = to
  if @carrier is none { hand.move_to(to) }
  if is_painting and to != from and paint_box.paint is some(pattern) {
    var held = Brush { pattern, width: paint_box.width, tip: from.place(shown) }
    if held.pull(to.place(shown)) is some(stroke) { stage.send(:paint(stroke, :hold(@holds))) }
  }
}

// Hears each key go down and come up, since either may happen while the page hasn't the focus.
pub fn follow_shift(event: KeyEvent) {
  if event.key == "Shift" and not event.repeat { @holds += 1 }
}

pub live can_undo = stage.can_undo and not stage.is_trial_on

// It forgets the pointer too, or the rest of its drag would move the view.
pub fn undo() {
  if not @can_undo { return }

  if @in_hand is not none { (@in_hand, @pointers) = (none, gestures.Pointers.new()) }
  stage.send(:undo)
}

pub view Easel() {
  <div class="easel">
    <canvas
      role="img"
      aria-label="A painted tree trunk, where moths hide and birds hunt them."
      tabindex="0"
      on.mount={stage.mount(element)}
      on.pointerdown={hear(:press, event)}
      on.pointermove={hear(:drag, event)}
      on.pointerup={
        taps.hear_release_on_tree(event)
        hear(:lift, event)
      }
      on.pointercancel={hear(:cancel, event)}
      on.contextmenu={if time_hold.running or @carrier is not none { event.prevent_default() }}
      on.wheel.prevent={camera.follow_wheel(event)}
      on.keydown={camera.follow_key(event)}
    ></canvas>
    if @cross is some(cross) {
      <span class="cross" style.left="{cross.x * 100.0}%" style.top="{cross.y * 100.0}%">
        // It opens into a frame, so that it doesn't hide the moth that it carries.
        <Icon name={if hand.is_closed { icons.scan } else { icons.plus }}/>
      </span>
    }
    <taps.Count/>
    <camera.ZoomButtons/>
    if display.has_gpu == false {
      <p class="no-gpu">"This page needs a browser with WebGPU."</p>
    }
  </div>
}
