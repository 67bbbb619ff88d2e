// A bird's habits. It glances at the bark nearby, pounces if its memory picks something out, and
// otherwise moves on.
import random { Rng }
import shading { Vec2, smoothstep, vec2 }
import ./bark { Bark, Spot }
import ./branches
import ./camouflage { Look, contrast }
import ./colony { Colony, counts_one_more_eaten, has_same_releases }
import ./memory { Glimpse, Memory }
import ./moth { Moth, is_perched_within }

const sight: F32 = 80.0
const moths_per_glance = 10
const glance_seconds: F32 = 0.06
const puzzled_seconds: F32 = 0.45
const swallow_seconds: F32 = 0.22

// A bird tries another part of the trunk when its patience runs out. Each glance uses up one
// unit, and one that finds nothing uses more.
const full_patience = 14
const disappointment = 5

// From the middle of a bird that faces right to the tip of its beak, as it pecks.
const beak_reach: Vec2 = vec2(44, 8)

pub table Species | label: Str {
  robin           | "Robin"
  blue_tit        | "Blue tit"
  nuthatch        | "Nuthatch"
  great_tit       | "Great tit"
  chaffinch       | "Chaffinch"
  goldcrest       | "Goldcrest"
}

pub type Activity =
  | roosting
  | going_home
  | moving_on
  | looking
  | pouncing(id: Int, spot: Spot)
  | swallowing(Look)

// Each activity takes the bird `from` one place `to` another, and lasts for `duration` seconds.
// `facing` is -1 for left and 1 for right.
pub type Bird {
  pub readonly species: Species,
  pub readonly memory: Memory = Memory(),
  pub readonly caught: Int = 0,
  pub readonly activity: Activity = :roosting,
  pub readonly facing: F32,
  pub readonly from: Vec2,
  pub readonly to: Vec2,
  duration: F32 = 1.0,
  elapsed: F32 = 0.0,
  patience: Int = 0,
}
  // Nothing but a catch changes its memory, so that lasts the night.
  claim every method {
    if @caught == old @caught { @memory == old @memory }
  }

pub fn Bird.new(species: Species) -> Bird {
  roost = branches.roost(Int(species))
  Bird { species, from: roost, to: roost, facing: toward_mate(species) }
}

fn toward_mate(species: Species) -> F32 {
  branches.all[Int(species) / 2].side * (if Int(species) % 2 == 0 { 1 } else { -1 })
}

pub fn Bird.progress(self) -> F32 { min(@elapsed / @duration, 1) }

pub fn Bird.at(self) -> Vec2 { @from.mix(@to, smoothstep(0, 1, @progress())) }

// A bird sees a moth against the bark as it is now, and not as it was when the moth chose it.
pub fn glimpse(moth: Moth, bark: Bark) -> Glimpse {
  claim shows(result, moth, bark)

  behind = bark.block_at(Spot.near(moth.body.at))
  Glimpse { pattern: moth.wings().pattern, contrast: u16(contrast(moth.wings(), behind)) }
}

// The glimpse is of this moth's wings, as they lie, against what's now painted in its block.
spec fn shows(seen: Glimpse, moth: Moth, bark: Bark) -> Bool {
  seen.pattern == moth.search.wings.pattern
    and seen.contrast == contrast(moth.search.wings, bark.block_at(Spot.near(moth.body.at)))
}

// Whether the bird would see this moth, if its glance fell on it.
pub fn Bird.would_notice(self, moth: Moth, bark: Bark) -> Bool {
  claim every seen: Glimpse {
    if shows(seen, moth, bark) { result == (moth.is_resting() and @memory.notices(seen)) }
  }

  moth.is_resting() and @memory.notices(glimpse(moth, bark))
}

// The pounce is aimed at this moth, and at the spot where it's now resting.
spec fn is_pounce_on(activity: Activity, prey: Moth) -> Bool {
  prey.search.perch is some(perch) and activity == :pouncing(prey.id, perch.spot)
}

pub fn Bird.step(
  edit self,
  edit colony: Colony,
  bark: Bark,
  is_light: Bool,
  seconds: F32,
  edit rng: Rng,
) {
  // It makes a catch just when a pounce ends, by daylight, on a moth that's resting where it was.
  spec is_catch = is_light
    and not (old @elapsed + seconds < old @duration)
    and any prey in old colony.moths { is_pounce_on(old @activity, prey) }
  claim @caught == old @caught + Int(is_catch)
  claim colony.eaten.sum() == old colony.eaten.sum() + Int(is_catch)
  claim colony.released == old colony.released and has_same_releases(old colony, colony)
  claim if not is_catch { identical(colony, old colony) }

  // The moth that it pounced on is the one that's gone, counted and remembered.
  claim every prey in old colony.moths {
    if is_catch and is_pounce_on(old @activity, prey) {
      colony.moths.all(moth => moth.id != prey.id)
        and counts_one_more_eaten(old colony, colony, prey.wings().pattern)
        and @memory.catches
          == [prey.wings().pattern] + (old @memory.catches)[..min(old @memory.catches.size, 3)]
        and @activity == :swallowing(prey.wings())
    }
  }

  // A pounce only ever begins on a moth in sight that it can make out.
  claim if @activity is :pouncing(_, _) and @activity != old @activity {
    any prey in colony.moths {
      is_pounce_on(@activity, prey)
        and is_perched_within(prey, old @to, sight)
        and @would_notice(prey, bark)
    }
  }

  @elapsed += seconds
  if @elapsed < @duration { return }

  match @activity {
    :roosting if is_light => @move_on(edit rng)
    :roosting | :going_home => {
      @facing = toward_mate(@species)
      @stay(:roosting, 0.5 + F32(rng.float()) * 2)
    }
    _ if not is_light => @fly(:going_home, branches.roost(Int(@species)))
    :moving_on | :swallowing(_) => @stay(:looking, glance_seconds)
    :looking => @glance(colony, bark, edit rng)
    :pouncing(id, spot) => @peck(id, spot, edit colony, edit rng)
  }
}

fn Bird.glance(edit self, colony: Colony, bark: Bark, edit rng: Rng) {
  // Its own memory judges, and is shown only moths that are resting in sight.
  claim before Memory.pick(judge, glimpses) {
    judge == old @memory and every seen in glimpses {
      any moth in colony.moths {
        is_perched_within(moth, old @to, sight) and shows(seen, moth, bark)
      }
    }
  }

  claim if old @patience > 0 { Memory.pick called }
  claim before Memory.pick(_, glimpses) {
    glimpses.size == min(colony.moths.count(moth => is_perched_within(moth, old @to, sight)), 10)
  }

  // It pounces on a moth that looks just like the glimpse that was picked, and otherwise on none.
  claim every Memory.pick(_, glimpses) returned picked {
    if picked is some(index) {
      any prey in colony.moths {
        is_pounce_on(@activity, prey)
          and is_perched_within(prey, old @to, sight)
          and shows(glimpses[index], prey, bark)
      }
    } else {
      @activity == :looking
    }
  }

  // It never goes for a moth that it can't make out, or that's out of sight.
  claim if @activity is :pouncing(_, _) {
    any prey in colony.moths {
      is_pounce_on(@activity, prey)
        and is_perched_within(prey, old @to, sight)
        and @would_notice(prey, bark)
    }
  }

  if @patience <= 0 { return @move_on(edit rng) }

  @patience -= 1
  in_view = rng.sample(colony.resting_near(@to, sight), moths_per_glance)
  glimpses = in_view.map(index => glimpse(colony.moths[index], bark))
  picked = @memory.pick(glimpses) else {
    @patience -= disappointment
    return @stay(:looking, puzzled_seconds)
  }

  prey = colony.moths[in_view[picked]]
  side: F32 = if prey.body.at.x < @to.x { -1 } else { 1 }
  @fly(:pouncing(prey.id, prey.home), prey.body.at - beak_reach * vec2(side, 1))
  @facing = side
}

// A peck misses a moth that has been carried to another spot. A catch also puts up any moth that's
// touching the prey.
fn Bird.peck(edit self, id: Int, spot: Spot, edit colony: Colony, edit rng: Rng) {
  claim @caught - old @caught == old colony.moths.size - colony.moths.size

  prey = colony.find(id)?.search.wings
  if prey is some(wings) and colony.find(id)?.home == spot and colony.eat(id) {
    @memory.remember(wings.pattern)
    @caught += 1
    _ = colony.startle(@to + beak_reach * vec2(@facing, 1), 7, edit rng)
    @stay(:swallowing(wings), swallow_seconds)
  } else {
    @stay(:looking, puzzled_seconds)
  }
}

fn Bird.move_on(edit self, edit rng: Rng) {
  @patience = full_patience
  @fly(:moving_on, Spot.anywhere(edit rng).center())
}

fn Bird.fly(edit self, activity: Activity, goal: Vec2) {
  @stay(activity, 0.1 + (goal - @to).length() / 650)
  @facing = if goal.x < @to.x { -1 } else { 1 }
  @to = goal
}

fn Bird.stay(edit self, activity: Activity, seconds: F32) {
  (@activity, @from, @duration, @elapsed) = (activity, @to, seconds, 0)
}
