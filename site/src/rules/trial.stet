// A field trial: one night and one day in a world of its own, which has only the chosen moths.
// Moths and birds follow the colony's rules, since it's the same World that steps them.
import random
import shading { Vec2 }
import ./bark { Bark }
import ./breeding
import ./camouflage { Pattern }
import ./day
import ./plan { Luck, Plan }
import ./world { World, step_seconds }

pub type Trial {
  pub readonly plan: Plan,
  pub readonly world: World,
  pub readonly is_disturbed: Bool = false,
}

pub fn Trial.new(wall: Bark, plan: Plan) -> Trial {
  Trial {
    plan,
    world: first_dusk(wall, Pattern.all.map(pattern => plan.count_of(pattern)), plan.luck),
  }
}

// It's given a count for each Pattern, so it can't tell which was listed first.
fn first_dusk(wall: Bark, counts: List<Int>, luck: Luck) -> World {
  var rng = random.new(luck)
  colony = breeding.release_for_trial(counts, edit rng)
  World.at_dusk(wall, colony, rng)
}

// It stops on the brink of the next dusk, which would wake the moths and hatch the young.
pub fn Trial.is_over(self) -> Bool {
  day.phase(@world.time).is_light() and not day.phase(@world.time + F32(step_seconds)).is_light()
}

// Every step is the same length, so the speed can't change what happens.
pub fn Trial.step(edit self) {
  if not @is_over() { @world.step(F32(step_seconds)) }
}

// Returns how many moths were startled, or none once the trial is over and stands still.
pub fn Trial.tap(edit self, at: Vec2) -> Int? {
  if @is_over() { return none }

  startled = @world.tap(at)
  if startled > 0 { @is_disturbed = true }
  startled
}
