import shading { vec2 }
import ../helpers/walls { soot_beside_chalk, visible_contrast }
import ./bark { Stroke }
import ./camouflage { Pattern }
import ./grain

const tick: F32 = 1.0 / 60.0

fn banded() -> Bark {
  var wall = Bark.bare()
  for pattern in Pattern.all {
    x = F32(Int(pattern)) * 180
    wall.paint(Stroke { pattern, from: vec2(x, 0), to: vec2(x + 200, 1000), radius: 70 })
  }

  wall
}

// Watches a moth until it rests, and returns the spots where its body stood still on the way.
fn watch(edit moth: Moth, wall: Bark, edit rng: Rng) -> List<Spot> {
  var stops = List<Spot>()
  for _ in 0..40 * 60 {
    moth.step(wall, tick, edit rng)
    is_still = moth.body.velocity == Vec2.zero() and not moth.is_resting()
    if is_still and stops.last() != Spot.near(moth.body.at) { stops.push(Spot.near(moth.body.at)) }
  }

  stops
}

test "a moth ends up lying along the grain, on the best spot that its body stood on" {
  wall = banded()
  var rng = random.new(1)
  for id in 0..120 {
    wings = Look { pattern: Pattern.all[id % 6] }
    var moth = Moth(id, wings, vec2(-100, 500), Spot.anywhere(edit rng))
    stops = watch(edit moth, wall, edit rng)
    perch = Spot.near(moth.body.at)
    under = wall.look_at(perch)

    expect moth.search.perch?.spot == perch and moth.body.height == 0
    expect moth.search.samples.size == 5
    expect moth.search.samples.all(sample => stops.has(sample.spot))
    expect direction(moth.body.heading).dot(grain.along(under.grain)) < -0.999
    for stop in stops {
      turned = wings.lined_up_with(wall.look_at(stop))
      expect visible_contrast(moth.wings(), wall, perch) <= visible_contrast(turned, wall, stop)
    }
  }
}

test "a resting moth stays until its time comes" {
  wall = Bark.bare()
  var rng = random.new(1)
  var moth = Moth(0, Look { pattern: :bark }, vec2(0, 0), Spot.anywhere(edit rng))
  _ = watch(edit moth, wall, edit rng)
  moth.wake_after(1.0)
  for _ in 0..55 { moth.step(wall, tick, edit rng) }
  expect moth.is_resting()
  for _ in 0..10 { moth.step(wall, tick, edit rng) }
  expect not moth.is_resting()
}

test "a frightened moth flies away from the danger, and settles again" {
  wall = Bark.bare()
  var rng = random.new(1)
  var moth = Moth(0, Look { pattern: :bark }, vec2(0, 0), Spot.anywhere(edit rng))
  _ = watch(edit moth, wall, edit rng)
  start = moth.body.at
  moth.flee(start - vec2(10, 0), edit rng)
  for _ in 0..15 { moth.step(wall, tick, edit rng) }
  expect moth.body.at.x > start.x + 5

  _ = watch(edit moth, wall, edit rng)
  expect moth.is_resting()
}

test "a moth that's startled at dusk makes one search, and then stays put" {
  wall = Bark.bare()
  var rng = random.new(1)
  var moth = Moth.placed(0, Look { pattern: :bark }, wall, Spot.anywhere(edit rng))
  is_startled_first = each(true, false)
  if is_startled_first { moth.flee(moth.body.at, edit rng) }
  moth.wake_after(1.0)
  if not is_startled_first { moth.flee(moth.body.at, edit rng) }
  expect watch(edit moth, wall, edit rng).size == 5 and moth.is_resting()
}

test "a moth flies the whole way to each sample, and turns to the grain while it's there" {
  wall = banded()
  var rng = random.new(1)
  for id in 0..30 {
    var moth = Moth(id, Look { pattern: :stripes }, vec2(-100, 500), Spot.anywhere(edit rng))
    while not moth.is_resting() {
      was = copy moth
      moth.step(wall, tick, edit rng)
      expect (moth.body.at - was.body.at).length() < 15
      if was.errand is :sampling(_) and moth.errand is not :sampling(_) {
        under = wall.look_at(Spot.near(moth.body.at))
        expect direction(moth.body.heading).dot(grain.along(under.grain)) < -0.9
      }
    }
  }
}

test "moths from a corner range widely, and don't pile up on the trunk's edges" {
  wall = Bark.bare()
  var rng = random.new(1), stops = List<Spot>()
  for id in 0..100 {
    var moth = Moth.placed(id, Look { pattern: :bark }, wall, Spot { column: 0, row: 0 })
    moth.wake_after(0)
    _ = watch(edit moth, wall, edit rng)
    stops.append(moth.search.samples.map(sample => sample.spot))
  }

  expect stops.count(spot => spot.center().length() > 200) > 150
  expect stops.count(spot => spot.column == 0 or spot.row == 0) < 50
}

// A striped moth on a striped trunk, which has taken its samples and is going back to the best.
fn on_its_way_back(edit rng: Rng) -> (Moth, Bark, Spot) {
  var wall = Bark.bare()
  wall.coat(:stripes)
  var moth = Moth(0, Look { pattern: :stripes }, vec2(500, 500), Spot { column: 100, row: 100 })
  loop {
    moth.step(wall, tick, edit rng)
    if moth.errand is :returning(best) { return (moth, wall, best) }
  }
}

fn level_dab(pattern: Pattern, spot: Spot) -> Stroke {
  Stroke { pattern, from: spot.center(), to: spot.center() + vec2(1, 0), radius: 2 }
}

test "a moth lies along the stripes that it lands on, and not those that were there before" {
  var rng = random.new(1)
  (returning, striped, best) = on_its_way_back(edit rng)
  var moth = returning, wall = striped
  wall.paint(Stroke { ..level_dab(:stripes, best), radius: 15 })
  _ = watch(edit moth, wall, edit rng)
  expect moth.search.perch?.spot == best and moth.wings().grain == 0
  expect direction(moth.body.heading).x < -0.999
}

test "a moth that finds its best spot painted over goes to the next best" {
  var rng = random.new(1)
  (returning, striped, best) = on_its_way_back(edit rng)
  var moth = returning, wall = striped
  wall.paint(level_dab(:chalk, best))
  _ = watch(edit moth, wall, edit rng)
  expect moth.is_resting() and wall.look_at(Spot.near(moth.body.at)).pattern == :stripes
}

test "a moth that finds chalk beside its best spot lands, looks, and goes on to the next best" {
  var wall = soot_beside_chalk(), rng = random.new(1)
  spots = List.filled_by(5, k => Spot { column: 10 + k * 20, row: 20 + k * 40 })
  var moth = Moth(0, wall.look_at(spots[2]), vec2(900, 500), spots[2])
  for spot in spots { moth.search.sample(wall, spot) }
  [best, next_best, ..] = spots.sorted_by(spot => {
    visible_contrast(moth.wings().lined_up_with(wall.look_at(spot)), wall, spot)
  }) else panic("five spots")

  moth.errand = :returning(best)
  beside = best.center() + vec2(7.5, 0)
  wall.paint(Stroke {
    pattern: :chalk,
    from: beside - vec2(0, 20),
    to: beside + vec2(0, 20),
    radius: 5,
  })

  expect wall.block_at(best).looks.count(look => look.pattern == :chalk) == 10
  expect wall.look_at(best).pattern == :soot

  var has_landed = false
  while not moth.is_resting() {
    moth.step(wall, tick, edit rng)
    if moth.body.at == best.center() { has_landed = true }
  }

  expect has_landed and moth.search.perch?.spot == next_best
}

// A moth's number gives it its own pace, and nothing else about this flight is left to chance.
fn seconds_to_fly_800(id: Int, seconds_searching: F32, wall: Bark) -> F32 {
  goal = Spot { column: 190, row: 100 }
  var moth = Moth(id, Look { pattern: :bark }, goal.center() - vec2(800, 0), goal)
  moth.seconds_searching = seconds_searching
  var rng = random.new(id)
  while moth.search.samples.is_empty() { moth.step(wall, tick, edit rng) }
  moth.seconds_searching - seconds_searching
}

test "18 seconds into a search, any moth makes a long flight in less than half the time" {
  wall = Bark.bare()
  for id in 0..2400 {
    unhurried = seconds_to_fly_800(id, 0, wall)
    expect unhurried > 4
    expect seconds_to_fly_800(id, 18, wall) < unhurried / 2
  }
}
