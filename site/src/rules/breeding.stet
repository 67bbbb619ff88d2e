// Where moths come from. The young take after the survivors, so the colony follows the paint.
import random { Rng }
import shading { Vec2, vec2 }
import ./bark { Bark, Spot }
import ./camouflage { Look, Pattern, max_shade }
import ./colony { Colony, released_of }
import ./moth { Moth }

pub const colony_size = 2400

// One egg in this many hatches with a pattern at random, so a lost pattern can come back.
const odds_of_surprise = 16

// How much lighter or darker than its parent a moth can be.
const shade_drift = 7

// The first moths take after the bark that they're put on.
pub fn found_colony(wall: Bark, edit rng: Rng) -> Colony {
  var colony = Colony()
  for id in 0..colony_size {
    home = Spot.anywhere(edit rng)
    colony.release(Moth.placed(id, inherit(wall.look_at(home), edit rng), wall, home))
  }

  colony
}

// Releases one young moth for each that's missing. They fly up from the foot of the tree, toward
// their parents' perches.
pub fn hatch(edit colony: Colony, edit rng: Rng) {
  claim colony.moths.size == max(old colony.moths.size, colony_size)
  claim colony.eaten == old colony.eaten
  claim every index, survivor in old colony.moths { identical(colony.moths[index], survivor) }

  parents = colony.moths.map(moth => (moth.wings(), moth.home))
  while colony.moths.size < colony_size {
    (wings, home) = rng.choice(parents) else (Look { pattern: :bark }, Spot.anywhere(edit rng))
    ground = ground_below(home, edit rng)
    colony.release(Moth(colony.next_id(), inherit(wings, edit rng), ground, home))
  }
}

// A field trial's moths fly up as the young do, but toward any spot. `counts` has one for each
// Pattern. They're shuffled, since the first to be released is the likeliest to be followed.
pub fn release_for_trial(counts: [Int], edit rng: Rng) -> Colony {
  require counts.size == Pattern.all.size and counts.all(count => count >= 0)
  claim every pattern: Pattern { released_of(result, pattern) == counts[Int(pattern)] }
  claim result.eaten.sum() == 0
  claim every moth in result.moths { not moth.is_resting() and moth.search.samples.is_empty() }

  var patterns = List<Pattern>(), colony = Colony()
  for done, pattern in Pattern.all {
    invariant every kind: Pattern {
      patterns.count(other => other == kind)
        == (if Int(kind) < done { counts[Int(kind)] } else { 0 })
    }

    patterns.grow_by(counts[Int(pattern)], pattern)
  }

  rng.shuffle(edit patterns)
  for done, pattern in patterns {
    invariant every kind: Pattern {
      released_of(colony, kind) == patterns[..done].count(other => other == kind)
    }

    home = Spot.anywhere(edit rng)
    wings = Look { pattern, shade: rng.between(-shade_drift, shade_drift) }
    colony.release(Moth(colony.next_id(), wings, ground_below(home, edit rng), home))
  }

  colony
}

fn ground_below(home: Spot, edit rng: Rng) -> Vec2 {
  vec2(home.center().x, bark.size.y + F32(rng.between(40, 400)))
}

fn inherit(parent: Look, edit rng: Rng) -> Look {
  is_surprise = rng.below(odds_of_surprise) == 0
  Look {
    pattern: if is_surprise { Pattern.all[rng.below(Pattern.all.size)] } else { parent.pattern },
    shade: (parent.shade + rng.between(-shade_drift, shade_drift)).clamp(-max_shade, max_shade),
  }
}
