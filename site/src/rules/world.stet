// The tree and all that lives on it, from day to day. It knows nothing of the page or the GPU.
import random { Rng }
import shading { Vec2 }
import ./bark { Bark }
import ./bird { Bird, Species }
import ./breeding
import ./colony { Colony }
import ./day
import ./mural

pub const days_remembered = 20
pub const tap_radius: F32 = 130.0

pub data Tap { at: Vec2, time: F64 }

// `history` has the census that was taken at the start, and then one from each dusk.
pub type World {
  pub bark: Bark,
  pub readonly colony: Colony,
  pub readonly birds: List<Bird>,
  pub readonly history: List<List<Int>>,
  pub readonly time: F64 = 20.0,
  pub readonly last_tap: Tap? = none,
  rng: Rng,
}

pub fn World.new(seed: Int) -> World {
  var rng = random.new(seed)
  wall = mural.painted()
  colony = breeding.found_colony(wall, edit rng)
  birds = Species.all.map(species => Bird(species))
  World { bark: wall, history: [colony.census()], colony, birds, rng }
}

// Startles the moths around a place, and returns how many there were.
pub fn World.tap(edit self, at: Vec2) -> Int {
  @last_tap = Tap { at, time: @time }
  @colony.startle(at, tap_radius, edit @rng)
}

pub fn World.step(edit self, seconds: F32) {
  was_light = day.phase(@time).is_light()
  @time += seconds
  is_light = day.phase(@time).is_light()
  if was_light and not is_light { @begin_dusk() }

  @colony.step(@bark, seconds, edit @rng)
  for edit bird in @birds { bird.step(edit @colony, @bark, is_light, seconds, edit @rng) }
}

fn World.begin_dusk(edit self) {
  @colony.wake(edit @rng)
  breeding.hatch(edit @colony, edit @rng)
  @history.push(@colony.census())
  if @history.size > days_remembered { _ = @history.remove(0) }
}
