// The figures that the notebook shows. They're taken from the world a few times a second.
import fields
import ../rules/bird { Species }
import ../rules/camouflage { Pattern }
import ../rules/colony { Tally }
import ../rules/world { World }

// `trunk` is the percent of the trunk that wears this pattern.
pub data Kind { pattern: Pattern, alive: Int, eaten: Int, trunk: Int }
pub Kind is fields.Fields

pub data Hunter { key species: Species, catches: List<Pattern>, caught: Int }

pub data Report {
  time: F64 = 0.0,
  tally: Tally = Tally {},
  kinds: List<Kind> = [],
  hunters: List<Hunter> = [],
  history: List<List<Int>> = [],
}

pub fn Report.of(world: World) -> Report {
  census = world.colony.census()
  kinds = Pattern.all.map(pattern => Kind {
    pattern,
    alive: census[Int(pattern)],
    eaten: world.colony.eaten[Int(pattern)],
    trunk: world.bark.percent_of(pattern),
  })

  hunters = world.birds.map(bird => Hunter {
    species: bird.species,
    catches: bird.memory.catches,
    caught: bird.caught,
  })

  Report { time: world.time, tally: world.colony.tally(), kinds, hunters, history: world.history }
}
