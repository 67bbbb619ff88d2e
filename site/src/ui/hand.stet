// The hand that carries a moth. It's wherever the pointer or the keys' cross is.
import ../rules/day
import ../rules/world { World }
import ./aim { Aim }
import ./camera
import ./stage

// The hand is `reaching` until the next frame tells whether it found a moth. If it did, it's
// `closed` until she lets go.
type Grip = open | reaching | closed

var grip = Grip.open

// A hand that's still reaching counts, so that she can carry and let go before that frame.
pub live is_closed = @grip != :open

var at = Aim {}
live place = @at.place(camera.in_view)

pub fn move_to(aim: Aim) { @at = aim }

// A trial's figures depend on her choices alone, so its moths can't be picked up.
pub fn pick_up(aim: Aim) {
  if stage.is_trial_on { return }

  let_go()
  (@at, @grip) = (aim, :reaching)
  stage.send(:pick_up(@place))
}

// Waits until the hand has stopped reaching.
pub fn finds_a_moth() -> Bool {
  while @grip == :reaching { _ = await Window.next_frame() }
  @grip == :closed
}

pub fn let_go() {
  if not @is_closed { return }

  @grip = :open
  stage.send(:let_go(@place))
}

// The stage calls this once it has obeyed all that was sent.
pub fn finish_reaching(world: World) {
  if @grip != :reaching { return }

  @grip = if world.colony.held is none { :open } else { :closed }
}

// The stage calls this once time has passed. Dusk may take a moth just before she lets go, and her
// C mustn't then pick up another. So an empty hand stays closed until that dusk is over.
pub fn open_if_empty(world: World) {
  if world.colony.held is none and day.phase(world.time) != :dusk { @grip = :open }
}

// The moth stays under the hand through a zoom, too.
task carry {
  run while @is_closed
  restart on @place

  stage.send(:carry(@place))
}
