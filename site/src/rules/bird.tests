import ../helpers/walls { in_from_edge, scribble, soot_beside_chalk, visible_contrast }
import ./bark { Stroke }
import ./camouflage { Pattern }

// Each moth has the very shade of the bark that it's put on.
fn scatter(edit colony: Colony, wall: Bark, pattern: Pattern, count: Int) {
  var rng = random.new(Int(pattern))
  for _ in 0..count {
    spot = Spot.anywhere(edit rng)
    colony.release(
      Moth.placed(colony.next_id(), Look { ..wall.look_at(spot), pattern }, wall, spot)
    )
  }
}

fn hunt(edit birds: [Bird], edit colony: Colony, wall: Bark, seconds: Int, is_light: Bool = true) {
  var rng = random.new(1)
  for _ in 0..seconds * 30 {
    for edit bird in birds { bird.step(edit colony, wall, is_light, 1.0 / 30.0, edit rng) }
  }
}

test "perfectly hidden moths are safe until the bark under them is repainted" {
  var wall = Bark.bare(), colony = Colony(), birds = [Bird(:robin)]
  scatter(edit colony, wall, :bark, 500)
  hunt(edit birds, edit colony, wall, 30)
  expect colony.tally().eaten == 0

  wall.coat(:chalk)
  hunt(edit birds, edit colony, wall, 30)
  expect colony.tally().eaten > 20
  expect birds[0].memory.catches == [:bark, :bark, :bark, :bark]
}

// The percent of the moths of each pattern that are eaten, out of 1,800 of one and 200 of another.
fn losses(common: Pattern, rare: Pattern) -> (Int, Int) {
  wall = Bark.bare()
  var colony = Colony(), birds = Species.all.map(species => Bird(species))
  scatter(edit colony, wall, common, 1800)
  scatter(edit colony, wall, rare, 200)
  hunt(edit birds, edit colony, wall, 90)
  (colony.eaten[Int(common)] / 18, colony.eaten[Int(rare)] / 2)
}

test "a pattern is much safer when it's rare than when it's common" {
  (common_soot, rare_lichen) = losses(:soot, :lichen)
  (common_lichen, rare_soot) = losses(:lichen, :soot)
  expect rare_soot * 3 < common_soot * 2
  expect rare_lichen * 3 < common_lichen * 2
}

test "when six birds hunt one moth, one gets it, and only that one learns" {
  wall = Bark.bare()
  var colony = Colony(), birds = Species.all.map(species => Bird(species))
  scatter(edit colony, wall, :chalk, 1)
  for edit bird in birds { bird.stay(:pouncing(0, colony.moths[0].home), 0.5) }
  hunt(edit birds, edit colony, wall, 2)
  expect birds.map(bird => bird.caught) == [1, 0, 0, 0, 0, 0]
  expect birds.map(bird => bird.memory.catches.size) == [1, 0, 0, 0, 0, 0]
}

test "in the dark, birds eat nothing and go back to their branches" {
  wall = Bark.bare()
  var colony = Colony(), birds = [Bird(:nuthatch)]
  scatter(edit colony, wall, :chalk, 500)
  hunt(edit birds, edit colony, wall, 10)
  by_day = colony.tally().eaten
  hunt(edit birds, edit colony, wall, 10, is_light: false)
  expect colony.tally().eaten == by_day > 0
  expect birds[0].activity == :roosting and birds[0].at() == branches.roost(2)
}

// Half of them are soot moths and half are lichen. Each is wholly on its own paint, but is the
// wrong shade for it by 12 or more, so only a bird that has its pattern in mind can see it.
fn half_hidden_moths() -> (Colony, Bark) {
  var wall = Bark.bare(), colony = Colony(), rng = random.new(1)
  wall.coat(:soot)
  for x in 0..1080 by 60 {
    wall.paint(Stroke {
      pattern: :lichen,
      from: vec2(F32(x), 0),
      to: vec2(F32(x), 1000),
      radius: 15,
    })
  }

  while colony.moths.size < 1000 {
    spot = Spot.anywhere(edit rng)
    under = wall.look_at(spot)
    if wall.block_at(spot).looks.any(look => look.pattern != under.pattern) { continue }
    wings = Look { ..under, shade: if under.shade < 0 { 12 } else { -12 } }
    colony.release(Moth.placed(colony.next_id(), wings, wall, spot))
  }

  (colony, wall)
}

test "after a night on its branch, a bird hunts the pattern that it caught the day before" {
  last_catch = each(Pattern.soot, Pattern.lichen)
  (moths, wall) = half_hidden_moths()
  var colony = moths, birds = [Bird(:robin), Bird(:blue_tit)]
  birds[0].memory.remember(last_catch)
  hunt(edit birds, edit colony, wall, 5)
  by_dusk = birds[0].caught

  hunt(edit birds, edit colony, wall, 26, is_light: false)
  expect birds.all(bird => bird.activity == :roosting)

  hunt(edit birds, edit colony, wall, 20)
  expect birds[0].caught > by_dusk + 10
  expect colony.eaten[Int(last_catch)] == birds[0].caught
  expect birds[1].caught == 0  // It has learned nothing from its neighbor.
}

test "stripes that are painted across a resting moth give it away, and stripes along it don't" {
  level = Stroke { pattern: :stripes, from: vec2(0, 500), to: vec2(1080, 500), radius: 600 }
  upright = Stroke { ..level, from: vec2(540, 0), to: vec2(540, 1000) }
  (along, across) = each((level, upright), (upright, level))
  var wall = Bark.bare(), colony = Colony(), birds = [Bird(:robin)]
  birds[0].memory.remember(:stripes)
  wall.paint(along)
  scatter(edit colony, wall, :stripes, 500)
  expect colony.moths.all(moth => not birds[0].would_notice(moth, wall))
  hunt(edit birds, edit colony, wall, 30)
  expect colony.tally().eaten == 0

  wall.paint(across)
  expect colony.moths.all(moth => birds[0].would_notice(moth, wall))
  hunt(edit birds, edit colony, wall, 30)
  expect colony.tally().eaten > 20
}

// A robin that has just pounced on a glaring moth, number 0, from one side of it. Moths 1 and 2 are
// well hidden, 5 and 10 below that one.
fn pounce(wall: Bark, side: F32) -> (List<Bird>, Colony) {
  var colony = Colony(), robin = Bird(:robin), rng = random.new(1)
  for id, pattern in [Pattern.chalk, :bark, :bark] {
    spot = Spot { column: 100, row: 100 + id }
    colony.release(Moth.placed(id, Look { pattern }, wall, spot))
  }

  robin.move_on(edit rng)
  robin.to = colony.moths[0].body.at + vec2(side * 75, 0)
  robin.glance(colony, wall, edit rng)
  expect robin.activity == :pouncing(0, Spot { column: 100, row: 100 })
  ([robin], colony)
}

test "a peck from either side puts up the moth that's touching the prey, and no other" {
  wall = Bark.bare()
  (flock, moths) = pounce(wall, each(F32(-1), F32(1)))
  var birds = flock, colony = moths
  hunt(edit birds, edit colony, wall, 1)
  expect colony.moths.map(moth => (moth.id, moth.is_resting())) == [(1, false), (2, true)]
}

test "a moth that's startled during a pounce gets away, and the bird learns nothing" {
  wall = Bark.bare()
  (flock, moths) = pounce(wall, 1)
  var birds = flock, colony = moths, rng = random.new(1)
  place = colony.moths[0].body.at
  expect colony.startle(place, 1, edit rng) == 1
  hunt(edit birds, edit colony, wall, 1)
  expect colony.moths.map(moth => moth.is_resting()) == [false, true, true]
  expect birds[0].memory.catches.is_empty()
}

test "a bird doesn't see even a glaring moth that's over 80 away" {
  wall = Bark.bare()
  (flock, colony) = pounce(wall, 1)
  var robin = copy flock[0], rng = random.new(1)
  robin.to = colony.moths[0].body.at + vec2(60, 60)
  robin.glance(colony, wall, edit rng)
  expect robin.activity == :looking
}

test "among moths that stand out equally, neither age nor place on the trunk makes one safer" {
  wall = Bark.bare()
  var colony = Colony(), birds = Species.all.map(species => Bird(species))
  scatter(edit colony, wall, :chalk, 2400)
  released = copy colony.moths
  hunt(edit birds, edit colony, wall, 90)
  eaten = released.filter(moth => colony.find(moth.id) is none)
  halves = [
    eaten.count(moth => moth.id < 1200),
    eaten.count(moth => moth.body.at.x < 540),
    eaten.count(moth => moth.body.at.y < 500),
  ]

  for half in halves { expect 40 <= half * 100 / eaten.size <= 60 }
}

test "even a bird that has caught nothing notices a soot moth with a wing out over chalk" {
  wall = soot_beside_chalk()
  expect Bird(:robin).would_notice(matching_moth(wall, in_from_edge(0)), wall)
}

// Chalk shows against soot by about 163, and soot by about 5. The blocks by the edge have 10, 5 and
// 0 patches of chalk, and the corner's has 9 patches in all.
test "the further a moth is into its own paint, the fewer birds notice it" {
  (spot, about, noticed) = each(
    (in_from_edge(0), 67, [true, true, true, true]),
    (in_from_edge(1), 37, [false, false, true, true]),
    (in_from_edge(2), 6, [false, false, false, false]),
    (Spot { column: 0, row: 0 }, 5, [false, false, false, false]),
  )
  wall = soot_beside_chalk()
  moth = matching_moth(wall, spot)
  expect (Int(glimpse(moth, wall).contrast) - about).abs() <= 2

  histories: List<List<Pattern>> = [[], [:chalk, :clay], [:soot], [:soot, :soot, :soot, :soot]]
  for k, catches in histories {
    var robin = Bird(:robin)
    for caught in catches { robin.memory.remember(caught) }
    expect robin.would_notice(moth, wall) == noticed[k]
  }
}

// It has the pattern, the shade and the grain of the patch under its middle.
fn matching_moth(wall: Bark, spot: Spot) -> Moth { Moth.placed(0, wall.look_at(spot), wall, spot) }

test "on any painting, a bird sees all of a moth's block and nothing beyond it" (seed: Int) {
  var wall = Bark.bare(), rng = random.new(seed)
  var spots = List.filled_by(200, _ => Spot.anywhere(edit rng))
  for column in [0, 1, 2, 213, 214, 215] {
    for row in [0, 1, 2, 197, 198, 199] { spots.push(Spot { column, row }) }
  }

  scribble(edit wall, edit rng)
  moths = spots.map(spot => matching_moth(wall, spot))
  scribble(edit wall, edit rng)
  for moth in moths {
    expect glimpse(moth, wall).contrast == visible_contrast(moth.wings(), wall, moth.home)
  }
}
