import shading { vec2 }
import ./camouflage { Pattern }

fn run_until(edit world: World, time: F64) {
  while world.time < time { world.step(1.0 / 30.0) }
}

test "day after day, birds hunt, every moth searches at dusk, and all have settled by dawn" {
  set_time_limit(120s)
  var world = World(1), by_dusk = 0
  for dawn in [0.0, 72.0, 144.0, 216.0] {
    run_until(edit world, dawn + 45.9)
    expect world.colony.tally().eaten > by_dusk + 50
    expect world.colony.tally().flying < 100

    run_until(edit world, dawn + 46.0)
    by_dusk = world.colony.tally().eaten
    memories = world.birds.map(bird => bird.memory.catches)
    expect world.birds.sum(bird => bird.caught) == by_dusk
    expect world.birds.all(bird => bird.memory.catches.size == min(bird.caught, 4))

    var has_flown = Set<Int>()
    for second in 46..=53 {
      run_until(edit world, dawn + F64(second))
      for moth in world.colony.moths {
        if not moth.is_resting() { has_flown.add(moth.id) }
      }
    }

    expect has_flown.size == 2400 and world.colony.tally().flying > 2200

    run_until(edit world, dawn + 71.9)
    expect world.colony.tally()
      == colony.Tally { resting: 2400, eaten: by_dusk, released: 2400 + by_dusk }
    expect world.colony.moths.all(moth => moth.search.samples.size == 5)
    expect Set.of(world.colony.moths.map(moth => moth.id)).size == 2400
    expect world.birds.all(bird => bird.activity == :roosting)
    expect world.birds.map(bird => bird.memory.catches) == memories

    run_until(edit world, dawn + 75.0)
    expect world.birds.all(bird => bird.activity != :roosting)
  }
}

// "Start over" leads to each of these worlds. Whether a moth has to hurry in one is down to luck,
// so the hurrying has its own test in moth.tests.
test "in other worlds too, every moth has settled by dawn" {
  set_time_limit(240s)
  (seed, nights) = each(
    (6, 1),
    (8, 2),
    (9, 5),
    (10, 2),
    (15, 4),
    (18, 3),
    (21, 3),
    (24, 3),
    (35, 2),
    (36, 3),
    (39, 2),
  )
  var world = World(seed)
  for night in 1..=nights {
    while world.time < F64(night) * 72.0 - 0.1 { world.step(1.0 / 60.0) }
    expect world.colony.tally().flying == 0
  }
}

test "on a sooty trunk, soot moths take over in a week" {
  set_time_limit(120s)
  var world = World(1)
  world.bark.coat(:soot)
  run_until(edit world, 7.0 * day.length)
  sooty = world.history.map(census => census[Int(Pattern.soot)])
  expect sooty.size == 8 and sooty[0] < 400 and sooty[7] > 1000
}

test "a tap counts the moths resting within 130 of it, by day or night, and at the trunk's edges" {
  var world = World(1)
  for time in [20.0, 49.0, 70.0] {
    run_until(edit world, time)
    for place in [vec2(540, 500), vec2(640, 500), vec2(0, 0), vec2(1100, 600)] {
      hiding = world.colony.moths.count(moth => {
        moth.is_resting() and (moth.body.at - place).length() <= 130
      })

      expect world.tap(place) == hiding > 0
      expect world.tap(place) == 0
    }

    expect world.tap(vec2(-200, 500)) == 0
  }
}

test "a tap singles out one of its moths, until that one has settled" {
  var world = World(1)
  _ = world.tap(bark.size / 2)
  id = world.spotlight?.id else panic("no moth is followed")
  while world.colony.find(id)?.is_resting() == false {
    expect world.spotlight?.id == id
    world.step(1.0 / 30.0)
  }

  run_until(edit world, world.time + 4.1)
  expect world.spotlight is none and world.time > 28.0
}

test "the history keeps the latest 20 dusks, each counted once the young have hatched" {
  var world = World(1), censuses = List<List<Int>>()
  for night in 0..25 {
    for id in night * 50..night * 50 + 50 { expect world.colony.eat(id) }
    world.begin_dusk()
    censuses.push(world.colony.census())
  }

  expect world.history == censuses[5..]
  expect world.history.all(census => census.sum() == 2400)
}

// A coat makes every sample wrong at once, so a moth may have to go back to all five.
test "after the whole trunk is coated during the search, all lie along its grain by dawn" {
  set_time_limit(120s)
  var world = World(1)
  run_until(edit world, each(52.0, 56.0, 59.0))
  searching = world.colony.moths.filter(moth => not moth.is_resting())
  world.bark.coat(:stripes)
  run_until(edit world, 71.9)
  expect searching.size > 100 and world.colony.tally().flying == 0
  for was in searching {
    moth = world.colony.find(was.id) else panic("eaten in the dark")
    expect moth.wings().grain == world.bark.look_at(moth.home).grain
  }
}

test "moths that were startled shortly before dusk still take five samples after it" {
  var world = World(1)
  run_until(edit world, 38.0)
  expect world.tap(bark.size / 2) > 100
  run_until(edit world, 45.99)
  world.bark.coat(:clay)
  run_until(edit world, 71.9)
  for moth in world.colony.moths {
    expect moth.search.samples.count(sample => sample.seen.middle.pattern == :clay) == 5
  }
}

test "every moth tries five different spots" {
  var world = World(1)
  run_until(edit world, 71.9)
  for moth in world.colony.moths {
    expect Set.of(moth.search.samples.map(sample => sample.spot)).size == 5
  }
}
