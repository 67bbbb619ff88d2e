// Which moths a bird can make out. Judging every moth's block in every frame would halve the frame
// rate, so each glimpse is kept until its moth moves or the paint changes.
import ../rules/bark { Bark, Spot }
import ../rules/bird { Bird, glimpse }
import ../rules/camouflage { Look }
import ../rules/memory { Glimpse }
import ../rules/moth { Moth }

data Sighting { spot: Spot, wings: Look, glimpse: Glimpse }

// `sightings` goes by the moths' numbers. A trial's moths share those with the colony's, but they
// have the same trunk, and a sighting is only used again for the same wings on the same spot.
pub type Eyesight { sightings: Map<Int, Sighting> = Map(), changes: Int = 0 }

pub fn Eyesight.new() -> Eyesight { Eyesight {} }

// Gives the same answer as `Bird.would_notice`.
pub fn Eyesight.makes_out(edit self, hunter: Bird, moth: Moth, wall: Bark) -> Bool {
  if not moth.is_resting() { return false }
  if @changes != wall.changes { self = Eyesight { changes: wall.changes } }

  if @sightings.get(moth.id) is some(last)
      and last.spot == moth.home
      and last.wings == moth.search.wings {
    return hunter.memory.notices(last.glimpse)
  }

  seen = glimpse(moth, wall)
  @sightings[moth.id] = Sighting { spot: moth.home, wings: moth.wings(), glimpse: seen }
  hunter.memory.notices(seen)
}
