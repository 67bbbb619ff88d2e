// The hand that carries a moth. It's wherever the pointer or the keys' cross is.
import ./aim { Aim }
import ./camera
import ./stage

var at = Aim {}
live place = @at.place(camera.in_view)

pub fn move_to(aim: Aim) { @at = aim }

// A trial's figures depend on her choices alone, so its moths can't be picked up.
pub fn pick_up(aim: Aim) {
  if stage.is_trial_on { return }

  let_go()
  @at = aim
  stage.send(:pick_up(@place))
}

pub fn let_go() {
  if stage.is_hand_closed { stage.send(:let_go(@place)) }
}

// The moth stays under the hand through a zoom, too.
task carry {
  run while stage.is_hand_closed
  restart on @place

  stage.send(:carry(@place))
}
