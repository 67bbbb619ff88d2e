// What a press on the tree does, with a mouse or a finger.
import extra/gestures
import ./aim { Aim }
import ./brush { Brush }
import ./camera
import ./cross
import ./hand
import ./paint_box
import ./stage
import ./taps

const long_press_time = 500ms

// What the latest press is doing. It's `still` until it has moved or picked up a moth. One that's
// `carrying` does nothing else until it lifts, even if dusk has taken the moth.
type Press = over | still(Prospects) | painting(Brush) | moving_view | carrying(pointer: Int)

// What a press that's still may yet do. If it moves and has no brush, it moves the view.
data Prospects { start: PointerEvent, may_tap: Bool, may_pick_up: Bool, brush: Brush? }

pub type Input = down | long_press | move | up | cancel

var press = Press.over

// This numbers the presses, so that Undo can tell one drag from the next.
var presses = 0

// This knows which pointers are down, and whether one has gone far enough to count as moving.
var pointers = gestures.Pointers.new()

pub live is_carrying = @press is :carrying(_)

// Only the next frame can tell whether a long press found a moth. What the pointer does meanwhile
// waits for that, since it's a tap or a drag if there was none.
pub action hear(input: Input, event: PointerEvent) {
  queue if running

  match input {
    :down => begin(event)
    :long_press => await reach_for_moth(event)
    :move => move(event)
    :up => lift(event)
    :cancel => cancel(event)
  }
}

// A second finger puts the brush down, and moves the view instead. It's ignored while the first
// carries a moth.
fn begin(event: PointerEvent) {
  if @press is :carrying(carrier) and carrier != event.id { return }

  hand.let_go()
  cross.hide()
  @pointers.press(event)
  @presses += 1
  @press = if @pointers.count() == 1 { :still(prospects_of(event)) } else { :moving_view }
}

// A mouse's other buttons only move the view.
fn prospects_of(start: PointerEvent) -> Prospects {
  is_main_button = start.button == 0
  paint = if is_main_button { paint_box.paint_to_use } else { none }
  tip = camera.in_view.place_at(start.x, start.y)
  Prospects {
    start,
    may_tap: taps.may_tap(start),
    may_pick_up: is_main_button and paint_box.paint is none,
    brush: paint.map(pattern => Brush { pattern, width: paint_box.width, tip }),
  }
}

task time_long_press {
  run while @press is :still(prospects) and prospects.may_pick_up
  restart on @presses

  await sleep(long_press_time)
  hear(:long_press, prospects.start)
}

fn reach_for_moth(start: PointerEvent) {
  rule_out_picking_up()
  hand.pick_up(aim_of(start))
  if await hand.finds_a_moth() { @press = :carrying(start.id) }
}

fn rule_out_picking_up() {
  if edit @press is :still(prospects) { prospects.may_pick_up = false }
}

fn move(event: PointerEvent) {
  if @press == :carrying(event.id) { return hand.move_to(aim_of(event)) }

  motion = @pointers.move(event) else return
  if @press is :still(prospects) {
    @press = if prospects.brush is some(brush) { :painting(brush) } else { :moving_view }
  }

  if edit @press is :painting(brush) {
    stroke = brush.pull(camera.in_view.place_at(event.x, event.y)) else return
    stage.send(:paint(stroke, :drag(@presses)))
  } else {
    camera.move(motion)
  }
}

fn lift(event: PointerEvent) {
  went_nowhere = @pointers.lift(event)
  if @press == :carrying(event.id) {
    hand.move_to(aim_of(event))
    hand.let_go()
  } else if went_nowhere and @press is :still(prospects) and prospects.may_tap {
    taps.tap(event.x, event.y, event.time_stamp)
  }

  note_release()
}

fn cancel(event: PointerEvent) {
  @pointers.cancel(event)
  if @press == :carrying(event.id) { hand.let_go() }
  note_release()
}

// The pointer that went may not be the one that pressed last, so that press may go on.
fn note_release() {
  if @pointers.count() == 0 { @press = :over } else { rule_out_picking_up() }
}

fn aim_of(event: PointerEvent) -> Aim { Aim.of_pixel(event.x, event.y, camera.in_view) }

// Ends a press that has a brush, and forgets its pointer, so the rest of its drag does nothing.
pub fn drop_brush() {
  has_brush = match @press {
    :still(prospects) => prospects.brush is not none
    :painting(_) => true
    else => false
  }

  if has_brush { (@press, @pointers) = (:over, gestures.Pointers.new()) }
}

// A phone would open its menu at a long press.
pub fn hear_context_menu(event: PointerEvent) {
  may_pick_up = @press is :still(prospects) and prospects.may_pick_up
  if may_pick_up or @is_carrying { event.prevent_default() }
}
