// Picking a moth up, carrying it and letting it go.
import random
import shading { direction, vec2 }
import ../helpers/walls { visible_contrast }
import ../helpers/worlds { mid_chalk, stranded }
import ./bark { Bark, Spot }
import ./bird { Bird }
import ./camouflage { Look }
import ./colony { Colony }
import ./grain
import ./moth { Moth }
import ./world { World }

fn numbered(world: World, id: Int) -> Moth { world.colony.find(id) else panic("it was eaten") }

fn run_until(edit world: World, time: F64) {
  while world.time < time { world.step(1.0 / 60.0) }
}

// Returns the moth as it was on the soot.
fn pick_up_stranded(edit world: World) -> Moth {
  moth = stranded(world)
  expect world.pick_up(moth.body.at) and world.colony.held == moth.id
  moth
}

test "with no time passing, a chalk moth that's moved from soot to chalk lies there and is hidden" {
  var world = World(1)
  before = copy world
  was = pick_up_stranded(edit world)
  world.carry(vec2(700, 500))
  expect numbered(world, was.id).body.at == vec2(700, 500) and world.colony.tally().flying == 1
  world.let_go(mid_chalk)

  (now, spot) = (numbered(world, was.id), Spot { column: 184, row: 52 })
  expect now.search.perch?.spot == spot and now.body.at == spot.center() and now.body.height == 0
  expect direction(now.body.heading).dot(grain.along(world.bark.look_at(spot).grain)) < -0.999
  expect now.wings() == Look { ..was.wings(), grain: world.bark.look_at(spot).grain }
  expect world.spotlight?.id == was.id and world.colony.held is none
  expect visible_contrast(was.wings(), world.bark, was.home) > 100
  expect visible_contrast(now.wings(), world.bark, spot) < 48
  expect Bird(:robin).would_notice(was, world.bark)
  expect not Bird(:robin).would_notice(now, world.bark)
  expect world.colony.moths.filter(moth => moth.id != was.id)
    == before.colony.moths.filter(moth => moth.id != was.id)
}

// Moth 0 is at (502.5, 502.5), and moth 1 is 20 to the right of it.
fn two_moths() -> World {
  wall = Bark.bare()
  var colony = Colony()
  for id in 0..2 {
    spot = Spot { column: 100 + id * 4, row: 100 }
    colony.release(Moth.placed(id, Look { pattern: :clay }, wall, spot))
  }

  World.at_dusk(wall, colony, random.new(1))
}

test "of two moths that rest 8 and 15 away, the nearer is picked up, and the other doesn't stir" {
  (x, nearer): (F32, Int) = each((508.475, 0), (516.525, 1))
  hand = vec2(x, 507.82)
  var world = two_moths()
  expect world.colony.moths.map(moth => (moth.body.at - hand).length().round()).sorted() == [8, 15]
  other = numbered(world, 1 - nearer)
  expect world.pick_up(hand) and world.colony.held == nearer
  expect not world.pick_up(hand)
  expect numbered(world, 1 - nearer) == other
}

test "she reaches a resting moth that's 20 away, but not one that's 21 away or flying" {
  var world = two_moths()
  expect not world.pick_up(vec2(502.5, 523.5)) and world.spotlight is none
  expect world.pick_up(vec2(502.5, 522.5))
  world.let_go(vec2(100, 100))
  expect world.tap(vec2(522.5, 502.5)) == 1
  expect not world.pick_up(vec2(522.5, 502.5))
}

test "it stays in her hand and keeps the ring through a tap, and the ring goes soon after it lands" {
  var world = World(1)
  id = pick_up_stranded(edit world).id
  world.carry(mid_chalk)
  expect world.tap(vec2(300, 300)) > 0
  run_until(edit world, 30.0)
  expect numbered(world, id).body.at == mid_chalk and world.spotlight?.id == id

  world.let_go(mid_chalk)
  run_until(edit world, 33.0)
  expect world.spotlight?.id == id
  run_until(edit world, 34.1)
  expect world.spotlight is none
}

test "a moth that she put down rests there until a tap or the next dusk" {
  var world = World(1)
  run_until(edit world, 46.01)  // It has a countdown to this dusk's search, which it forgets.
  moth = world.colony.moths.first_where(moth => moth.wings().pattern == :chalk) else panic("none")
  expect moth.wakes_in is not none and world.pick_up(moth.body.at)
  world.let_go(mid_chalk)
  run_until(edit world, 71.0)
  expect numbered(world, moth.id).rests_within(mid_chalk, 3)

  if each(true, false) { _ = world.tap(mid_chalk) } else { run_until(edit world, 123.1) }
  expect not numbered(world, moth.id).is_resting()
}

// Returns the robin's prey, just as its second pounce begins.
fn await_pounce(edit world: World) -> Moth {
  loop {
    world.step(1.0 / 60.0)
    robin = world.birds[0]
    if robin.caught > 0 and robin.activity is :pouncing(id, _) { return numbered(world, id) }
  }
}

fn await_peck(edit world: World) {
  while world.birds[0].activity is :pouncing(_, _) { world.step(1.0 / 60.0) }
}

test "a peck at a moth that she has picked up catches nothing, and teaches the robin nothing" {
  var world = World(1)
  prey = await_pounce(edit world)
  robin = copy world.birds[0]
  expect world.pick_up(prey.body.at) and world.colony.held == prey.id
  two_seconds_on = world.time + 2.0
  await_peck(edit world)
  expect world.birds[0].caught == robin.caught and world.birds[0].memory == robin.memory
  run_until(edit world, two_seconds_on)
  expect numbered(world, prey.id).is_held()
}

// She can do all this during a pause.
test "a peck misses a moth that she has put down elsewhere, but not one that she has put back" {
  (moved_by, is_eaten) = each((vec2(0, 0), true), (vec2(5, 0), false), (vec2(0, 200), false))
  var world = World(1)
  prey = await_pounce(edit world)
  robin = copy world.birds[0]
  expect world.pick_up(prey.body.at)
  world.let_go(prey.body.at + moved_by)
  expect numbered(world, prey.id).is_resting()
  await_peck(edit world)
  expect (world.colony.find(prey.id) is none) == is_eaten
  expect world.birds[0].caught == robin.caught + Int(is_eaten)
  expect is_eaten or world.birds[0].memory == robin.memory
}

test "a peck beside a moth that she put down puts it up" {
  var world = World(1)
  prey = await_pounce(edit world)
  id = pick_up_stranded(edit world).id
  world.let_go(prey.body.at + vec2(0, 5))
  expect numbered(world, id).is_resting()
  await_peck(edit world)
  expect world.colony.find(prey.id) is none and not numbered(world, id).is_resting()
}

test "the trunk's very edges count as on it" {
  var world = two_moths()
  expect world.pick_up(vec2(502, 502))
  (hand, is_on) = each(
    (vec2(0, 0), true),
    (vec2(1080, 1000), true),
    (vec2(-1, 500), false),
    (vec2(1081, 500), false),
    (vec2(500, -1), false),
    (vec2(500, 1001), false),
  )
  world.let_go(hand)
  expect numbered(world, 0).is_resting() == is_on
}

// It flies the whole way from where it is, and is ringed all the while.
fn expect_a_whole_search(edit world: World, id: Int) {
  while not numbered(world, id).is_resting() {
    from = numbered(world, id).body.at
    world.step(1.0 / 60.0)
    expect (numbered(world, id).body.at - from).length() < 15 and world.spotlight?.id == id
    expect world.time < 72.0
  }

  expect numbered(world, id).search.samples.size == 5
}

test "a moth that's let go in the forest flies to the trunk, tries five spots and settles" {
  var world = World(1)
  id = pick_up_stranded(edit world).id
  world.let_go(vec2(-200, 300))
  expect numbered(world, id).body.at == vec2(-200, 300) and world.colony.held is none
  expect_a_whole_search(edit world, id)
}

// The second place is as far away as a phone can show.
test "so does one that's held when dusk falls, and her hand then does nothing to it" {
  var world = World(1)
  id = pick_up_stranded(edit world).id
  world.carry(each(mid_chalk, vec2(-230, -900)))
  run_until(edit world, 45.9)
  expect world.colony.held == id
  run_until(edit world, 46.0)
  at_dusk = copy world.colony
  world.carry(vec2(100, 100))
  world.let_go(vec2(100, 100))
  expect world.colony == at_dusk and world.colony.held is none
  expect_a_whole_search(edit world, id)
}
