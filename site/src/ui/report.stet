// The figures in the notebook and the caption. They're taken from the world a few times a second.
import fields
import ../rules/bird { Species }
import ../rules/camouflage { Pattern }
import ../rules/colony { Tally }
import ../rules/world { World }

// A report counts every moth and patch, and five a second are as many as anyone can read. The gap
// is a little under 200, or a frame that came a moment early would be passed over.
const gap_ms = 190.0

// `trunk` is the percent of the trunk that wears this pattern.
pub data Kind { pattern: Pattern, alive: Int, eaten: Int, trunk: Int }
pub Kind is fields.Fields

pub data Hunter { key species: Species, catches: List<Pattern>, caught: Int }

pub data Report {
  time: F64 = 0.0,
  tally: Tally = Tally {},
  kinds: List<Kind> = [],
  hunters: List<Hunter> = [],
  history: List<List<Int>> = [],
}

fn Report.of(world: World) -> Report {
  census = world.colony.census()
  kinds = Pattern.all.map(pattern => Kind {
    pattern,
    alive: census[Int(pattern)],
    eaten: world.colony.eaten[Int(pattern)],
    trunk: world.bark.percent_of(pattern),
  })

  hunters = world.birds.map(bird => Hunter {
    species: bird.species,
    catches: bird.memory.catches,
    caught: bird.caught,
  })

  Report { time: world.time, tally: world.colony.tally(), kinds, hunters, history: world.history }
}

pub var latest = Report {}

pub type Reporter { due_ms: F64 = 0.0 }

pub fn Reporter.new() -> Reporter { Reporter {} }

pub fn Reporter.keep_up(edit self, world: World, now_ms: F64, is_urgent: Bool) {
  if is_urgent or now_ms >= @due_ms {
    report.latest = Report.of(world)
    @due_ms = now_ms + gap_ms
  }
}
