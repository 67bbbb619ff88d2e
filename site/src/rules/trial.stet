// A field trial: one night and one day in a world of its own, which has only the chosen moths.
// Moths and birds follow the colony's rules, since it's the same World that steps them.
import random
import shading { Vec2 }
import ./bark { Bark }
import ./breeding
import ./camouflage { Pattern }
import ./colony { released_of }
import ./day
import ./plan { Luck, Plan }
import ./world { World, only_marks_changed, step_seconds }

pub type Trial {
  pub readonly plan: Plan,
  pub readonly world: World,
  pub readonly is_disturbed: Bool = false,
}
  // Each pattern's resting, flying and eaten moths add up to the number that she released.
  claim every pattern: Pattern {
    released_of(@world.colony, pattern) == @plan.count_of(pattern)
  }
  claim every method {
    @plan == old @plan and identical(@world.bark, old @world.bark)
  }
  claim every method except [tap] { @is_disturbed == old @is_disturbed }
  claim every method {
    if old @is_over() { identical(self, old self) }
  }

pub fn Trial.new(wall: Bark, plan: Plan) -> Trial {
  claim result.plan == plan and identical(result.world.bark, wall) and not result.is_disturbed
  claim result.world.time == 46.0
  claim every moth in result.world.colony.moths {
    not moth.is_resting() and moth.search.samples.is_empty()
  }

  claim result.world.birds.size == 6
  claim every bird in result.world.birds { bird.caught == 0 and bird.memory.catches.is_empty() }

  Trial {
    plan,
    world: first_dusk(wall, Pattern.all.map(pattern => plan.count_of(pattern)), plan.luck),
  }
}

// It's given a count for each Pattern, so it can't tell which was listed first.
fn first_dusk(wall: Bark, counts: List<Int>, luck: Luck) -> World {
  var rng = random.new(luck)
  colony = breeding.release_for_trial(counts, edit rng)
  World.at_dusk(wall, colony, rng)
}

pub proof fn listing_order_never_counts(wall: Bark, one: Plan, other: Plan) {
  claim if one.first == other.second and one.second == other.first and one.luck == other.luck {
    identical(Trial(wall, one).world, Trial(wall, other).world)
  }
}

// It stops on the brink of the next dusk, which would wake the moths and hatch the young.
pub fn Trial.is_over(self) -> Bool {
  day.phase(@world.time).is_light() and not day.phase(@world.time + F32(step_seconds)).is_light()
}

// Every step is the same length, so the speed can't change what happens.
pub fn Trial.step(edit self) {
  claim World.step.calls.size == Int(not old @is_over())
  claim before World.step(_, seconds) { identical(seconds, F32(step_seconds)) }
  claim @world.colony.released == old @world.colony.released

  if not @is_over() { @world.step(F32(step_seconds)) }
}

// Returns how many moths were startled, or none once the trial is over and stands still.
pub fn Trial.tap(edit self, at: Vec2) -> Int? {
  claim (result is none) == old @is_over()
  claim @is_disturbed == (old @is_disturbed or (result else 0) > 0)
  claim if not @is_disturbed { only_marks_changed(old @world, @world) }

  if @is_over() { return none }

  startled = @world.tap(at)
  if startled > 0 { @is_disturbed = true }
  startled
}
