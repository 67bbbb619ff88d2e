// The tree and all that lives on it, from day to day. It knows nothing of the page or the GPU.
import random { Rng }
import shading { Vec2 }
import ./bark { Bark, Painting }
import ./bird { Bird, Species }
import ./breeding
import ./colony { Colony, has_same_releases, no_other_changed, only_those_flew, was_picked_up }
import ./day
import ./moth { is_perched_within, was_let_go }
import ./mural

pub const step_seconds = 1.0 / 60.0
pub const days_remembered = 20
pub const tap_radius: F32 = 130.0
const hand_reach: F32 = 20.0
const spotlight_linger = 4.0

pub data Tap { at: Vec2, time: F64 }

// One moth is singled out so that its search can be watched, `until` a little after it settles.
pub data Spotlight { id: Int, until: F64 }

// `history` has the census that was taken at the start, and then one from each dusk. A field
// trial's has none.
pub type World {
  pub bark: Bark,
  pub readonly colony: Colony,
  pub readonly birds: List<Bird>,
  pub readonly history: List<List<Int>>,
  pub readonly time: F64 = 20.0,
  pub readonly last_tap: Tap? = none,
  pub readonly spotlight: Spotlight? = none,
  rng: Rng,
}
  // Every moth that has been eaten is one bird's catch.
  claim @birds.sum(bird => bird.caught) == @colony.eaten.sum()
  // The moth that she holds is the ringed one.
  claim if @colony.held is some(id) { @spotlight?.id == id }

pub spec fn only_paint_changed(was: World, now: World) -> Bool {
  identical(now, World { ..was, bark: now.bark })
}

// Moths, birds, the hour and all of the chance to come are as they were.
pub spec fn only_marks_changed(was: World, now: World) -> Bool {
  identical(now, World { ..was, last_tap: now.last_tap, spotlight: now.spotlight })
}

// The paint, the birds, the hour and all of the chance to come are as they were.
pub spec fn only_moths_changed(was: World, now: World) -> Bool {
  identical(now, World { ..was, colony: now.colony, spotlight: now.spotlight })
}

pub fn World.new(seed: Int, painting: Painting? = none) -> World {
  var rng = random.new(seed)
  wall = if painting is some(saved) { Bark.wearing(saved) } else { mural.painted() }
  colony = breeding.found_colony(wall, edit rng)
  birds = Species.all.map(species => Bird(species))
  World { bark: wall, history: [colony.census()], colony, birds, rng }
}

// Dusk has just fallen on these moths, so no young hatch until the next. The birds are new.
pub fn World.at_dusk(take wall: Bark, take colony: Colony, take rng: Rng) -> World {
  proved require colony.eaten.sum() == 0 and colony.held is none

  birds = Species.all.map(species => Bird(species))
  World { bark: wall, history: [], colony, birds, time: day.Phase.dusk.begins, rng }
}

// Startles the moths around a place, and returns how many there were.
pub fn World.tap(edit self, at: Vec2) -> Int {
  claim result == (old @colony).moths.count(moth => is_perched_within(moth, at, tap_radius))
  claim only_those_flew(old @colony, @colony, at, tap_radius)
  claim identical(@birds, old @birds) and identical(@bark, old @bark)
  claim has_same_releases(old @colony, @colony) and @colony.held == old @colony.held
  claim if result == 0 { only_marks_changed(old self, self) }

  // Someone who counts the moths in the air finds just as many more as they were told of.
  claim @colony.tally().flying == old @colony.tally().flying + result

  @last_tap = Tap { at, time: @time }
  startled = @colony.startle(at, tap_radius, edit @rng)
  @single_out_near(at)
  startled
}

// Returns false if no moth is resting in reach, or she already has one.
pub fn World.pick_up(edit self, hand: Vec2) -> Bool {
  spec has_moth_in_reach = (old @colony).moths.any(moth => is_perched_within(moth, hand, 20))
  claim result == (old @colony.held is none and has_moth_in_reach)
  claim if result {
    was_picked_up(old @colony, @colony, hand, 20)
  } else {
    identical(self, old self)
  }

  claim only_moths_changed(old self, self)

  id = @colony.pick_up(hand, hand_reach) else return false
  @spotlight = Spotlight { id, until: @time + spotlight_linger }
  true
}

pub fn World.carry(edit self, hand: Vec2) {
  claim only_moths_changed(old self, self) and @colony.held == old @colony.held
  claim no_other_changed(old @colony, @colony, @colony.held)
  claim every moth in @colony.moths {
    if @colony.held == moth.id { identical(moth.body.at, hand) }
  }

  @colony.carry(hand)
}

pub fn World.let_go(edit self, hand: Vec2) {
  claim only_moths_changed(old self, self) and @colony.held is none
  claim no_other_changed(old @colony, @colony, old @colony.held)
  claim every moth in @colony.moths {
    if old @colony.held == moth.id { was_let_go(moth, @bark, hand) }
  }

  @colony.let_go(@bark, hand)
}

pub fn World.step(edit self, seconds: F32) {
  claim identical(@time, old @time + seconds)
  claim Colony.step.calls.size == 1 and Bird.step.calls.size == old @birds.size

  // Every dusk wakes the moths and hatches the young, and no other time does.
  claim if day.phase(old @time).is_light() and not day.phase(@time).is_light() {
    Colony.wake called and @colony.moths.size >= 2400
  } else {
    Colony.wake never called
      and @colony.released == old @colony.released
      and has_same_releases(old @colony, @colony)
  }

  // Dusk takes a moth out of her hand, and nothing else does.
  claim if day.phase(old @time).is_light() and not day.phase(@time).is_light() {
    @colony.held is none
  } else {
    @colony.held == old @colony.held
  }

  // Moths and birds are given the trunk as it's painted now, and can't change it.
  claim before Colony.step(_, wall, _, _) { identical(wall, old @bark) }
  claim before Bird.step(_, _, wall, _, _, _) { identical(wall, old @bark) }
  claim identical(@bark, old @bark)

  // They keep the same time as the world.
  claim before Colony.step(_, _, passed, _) { identical(passed, seconds) }
  claim before Bird.step(_, _, _, is_day, passed, _) {
    identical(passed, seconds) and is_day == day.phase(old @time + seconds).is_light()
  }

  // No moth is ever eaten in the dark.
  claim if not day.phase(@time).is_light() { @colony.eaten == old @colony.eaten }

  was_light = day.phase(@time).is_light()
  @time += seconds
  is_light = day.phase(@time).is_light()
  if was_light and not is_light { @begin_dusk() }

  @colony.step(@bark, seconds, edit @rng)
  for edit bird in @birds { bird.step(edit @colony, @bark, is_light, seconds, edit @rng) }

  @renew_or_end_spotlight()
  if @spotlight is none and day.phase(@time) == :dusk { @single_out_near(bark.size / 2) }
}

fn World.begin_dusk(edit self) {
  @colony.wake(edit @rng)
  breeding.hatch(edit @colony, edit @rng)
  @history.push(@colony.census())
  if @history.size > days_remembered { _ = @history.remove(0) }
}

// Chooses a moth that has only just taken off, if there is one. A moth in her hand keeps its ring.
fn World.single_out_near(edit self, at: Vec2) {
  if @colony.held is not none { return }

  chosen = @colony.moths.first_where(moth => {
    moth.search.samples.is_empty() and (moth.body.at - at).length() <= tap_radius
  }) else return

  @spotlight = Spotlight { id: chosen.id, until: @time + spotlight_linger }
}

fn World.renew_or_end_spotlight(edit self) {
  Spotlight { id, until } = @spotlight else return
  if @colony.find(id)?.is_resting() == false {
    @spotlight = Spotlight { id, until: @time + spotlight_linger }
  } else if @time > until {
    @spotlight = none
  }
}
