// The ringed moth's trail: a ring and a badge for each spot that it has sampled, and dots between
// them. This works out what to show, and marks.stet draws it.
import shading { Rgb, Vec2, direction, rgb, smoothstep }
import ../rules/bark { Bark }
import ../rules/bird { glimpse }
import ../rules/moth { Moth }
import ../rules/search { Sample }
import ../rules/sign { Sign, stands_for }
import ../rules/world { World }
import ./marks { Badge, Ring }

const good_match: Rgb = rgb(0.1, 1, 0.35)
const bad_match: Rgb = rgb(1, 0.08, 0.25)
const dot_spacing: F32 = 14.0

// Both lists are empty when no moth is ringed.
pub data Trail { rings: List<Ring> = [], badges: List<Badge> = [] }

// The better a spot hides the moth, the greener it is.
data JudgedSpot { at: Vec2, color: Rgb, sign: Sign }

pub fn Trail.of(world: World) -> Trail {
  // The spot that a moth rests on has the sign of the contrast that birds see now. Every other
  // spot has the sign of what the moth saw there.
  claim if world.spotlight is some(lit) and world.colony.find(lit.id) is some(ringed) {
    result.badges.size == ringed.search.samples.size and every k, sample in ringed.search.samples {
      if ringed.search.perch?.spot == sample.spot {
        stands_for(result.badges[k].sign, glimpse(ringed, world.bark).contrast)
      } else {
        stands_for(result.badges[k].sign, sample.contrast_with(ringed.wings()))
      }
    }
  }

  spotlight = world.spotlight else return Trail {}
  moth = world.colony.find(spotlight.id) else return Trail {}
  spots = moth.search.samples.map(sample => judge(sample, moth, world.bark))
  opacity = smoothstep(0, 1, F32(spotlight.until - world.time))
  Trail { rings: rings_on(spots, moth, opacity), badges: badges_on(spots, opacity) }
}

// A resting moth doesn't turn to new paint, so its own spot goes by its wings as they lie.
fn judge(sample: Sample, moth: Moth, wall: Bark) -> JudgedSpot {
  contrast: Int = if moth.search.perch?.spot == sample.spot {
    glimpse(moth, wall).contrast
  } else {
    sample.contrast_with(moth.wings())
  }

  color = good_match.mix(bad_match, smoothstep(6, 50, F32(contrast)))
  JudgedSpot { at: sample.spot.center(), color, sign: Sign.of(contrast) }
}

// Each spot has a ring of its color. The best has a second one, and the moth a bold one.
fn rings_on(spots: [JudgedSpot], moth: Moth, opacity: F32) -> List<Ring> {
  var rings = List<Ring>()
  for k, spot in spots {
    rings.append(dotted_line(spot.at, spots.get(k + 1)?.at else moth.body.at))
    rings.push(Ring { at: spot.at, radius: 17, width: 7, color: spot.color })
  }

  if moth.search.best() is some(best) {
    rings.push(Ring { at: best.spot.center(), radius: 27, width: 2 })
  }

  rings.push(Ring { at: moth.body.at, radius: 27, width: 5 })
  rings.map(ring => Ring { ..ring, opacity })
}

// The dots stop short of the rings at each end.
fn dotted_line(from: Vec2, to: Vec2) -> List<Ring> {
  gaps = ((to - from).length() / dot_spacing).to_int_clamped(0, 200)
  List.filled_by(max(gaps - 3, 0), k => Ring {
    at: from.mix(to, F32(k + 2) / F32(gaps)),
    radius: 0,
    width: 6,
  })
}

// A badge sits on the edge of each spot's ring, where it won't hide the moth.
fn badges_on(spots: [JudgedSpot], opacity: F32) -> List<Badge> {
  var placed = List<Badge>()
  for spot in spots {
    at = room_beside(spot.at, placed)
    placed.push(Badge { at, sign: spot.sign, color: spot.color, opacity })
  }

  placed
}

// The side toward the trunk's middle is best, as the window's edge won't cut that off. But spots
// can be close together, so a badge moves round its ring until it's clear of the others.
fn room_beside(ring: Vec2, others: [Badge]) -> Vec2 {
  inward = (bark.size / 2 - ring).normalize_or_zero() * 30
  turns: [F32; 6] = [0, 1.05, -1.05, 2.1, -2.1, 3.15]
  places = turns.map(turn => ring + inward.rotate(direction(turn)))
  places.first_where(place => others.all(other => (other.at - place).length() > 24)) else places[0]
}
