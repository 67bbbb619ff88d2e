import ./camouflage { Pattern }

fn run_until(edit world: World, time: F64) {
  while world.time < time { world.step(1.0 / 30.0) }
}

test "birds hunt by day, every moth searches at dusk, and all have settled by dawn" {
  var world = World(1)
  run_until(edit world, 45.9)
  eaten = world.colony.tally().eaten
  expect eaten > 50

  run_until(edit world, 53.0)
  expect world.colony.tally().flying > 2200
  by_dusk = world.colony.tally().eaten

  run_until(edit world, 71.9)
  expect world.colony.tally()
    == colony.Tally { resting: 2400, eaten: by_dusk, released: 2400 + by_dusk }
  expect world.colony.moths.all(moth => moth.search.samples.size == 5)
  expect Set.of(world.colony.moths.map(moth => moth.id)).size == 2400
}

test "on a sooty trunk, soot moths take over in a week" {
  set_time_limit(120s)
  var world = World(1)
  world.bark.coat(:soot)
  run_until(edit world, 7.0 * day.length)
  sooty = world.history.map(census => census[Int(Pattern.soot)])
  expect sooty.size == 8 and sooty[0] < 400 and sooty[7] > 1000
}

test "a tap singles out one of its moths, until that one has settled" {
  var world = World(1)
  _ = world.tap(bark.size / 2)
  id = world.spotlight?.id else panic("no moth is followed")
  while world.colony.find(id)?.is_resting() == false {
    expect world.spotlight?.id == id
    world.step(1.0 / 30.0)
  }

  run_until(edit world, world.time + 4.1)
  expect world.spotlight is none and world.time > 28.0
}
