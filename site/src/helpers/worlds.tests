// Worlds and trials that several files' tests share, and places on the first painting.
import shading { Vec2, vec2 }
import ../rules/bark { Bark }
import ../rules/camouflage { Pattern }
import ../rules/moth { Moth }
import ../rules/plan { Batch, Count, Luck, Plan }
import ../rules/trial { Trial }
import ../rules/world { World }

// The page always opens on the same world, so a twin of it can say where things should be.
pub fn twin_after(seconds: Int, seed: Int = 1) -> World {
  var twin = World(seed)
  for _ in 0..seconds * 60 { twin.step(1.0 / 60.0) }
  twin
}

pub const mid_chalk: Vec2 = vec2(922, 262)

// A chalk moth that rests well inside the soot, with no other moth on top of it.
pub fn stranded(world: World) -> Moth {
  world.colony.moths.first_where(moth => {
    moth.wings().pattern == :chalk
      and moth.rests_within(vec2(920, 800), 100)
      and world.colony.resting_near(moth.body.at, 14).size == 1
  }) else panic("no chalk moth is on the soot")
}

pub fn plan_of(first: (Pattern, Count), second: (Pattern, Count), luck: Luck) -> Plan {
  Plan {
    first: Batch { pattern: first.0, count: first.1 },
    second: Batch { pattern: second.0, count: second.1 },
    luck,
  }
}

pub fn finished(wall: Bark, chosen: Plan) -> Trial {
  var trial = Trial(wall, chosen)
  while not trial.is_over() { trial.step() }
  trial
}
