import shading { vec2 }
import ../helpers/walls { scribble }
import ../helpers/worlds { finished, plan_of }
import ./colony
import ./mural
import ./plan { Count }

fn run_until(edit trial: Trial, time: F64) {
  while trial.world.time < time and not trial.is_over() { trial.step() }
}

fn adds_up(trial: Trial) -> Bool {
  alive = trial.world.colony.census()
  Pattern.all.all(pattern => {
    alive[Int(pattern)] + trial.world.colony.eaten[Int(pattern)] == trial.plan.count_of(pattern)
  })
}

test "only her moths fly up at dusk, new birds hunt from dawn, and it stops at the next dusk" {
  set_time_limit(120s)
  count: Count = each(50, 1200)
  var trial = Trial(mural.painted(), plan_of((:clay, count), (:stripes, 1200), 1))
  released = count + 1200
  expect day.phase(trial.world.time) == :dusk
  expect trial.world.colony.census() == [0, 1200, 0, 0, 0, count]
  expect trial.world.colony.tally() == colony.Tally { flying: released, released }
  expect trial.world.birds.size == 6
  expect trial.world.birds.all(bird => bird.caught == 0 and bird.memory.catches.is_empty())

  run_until(edit trial, 71.98)
  expect trial.world.colony.tally() == colony.Tally { resting: released, released }
  expect trial.world.colony.moths.all(moth => moth.search.samples.size == 5)

  for second in 72..=200 {
    run_until(edit trial, F64(second))
    expect adds_up(trial) and trial.is_over() == (second >= 118)
  }

  expect 117.98 < trial.world.time < 118.0
  expect trial.world.birds.all(bird => bird.caught > 0)
  expect trial.world.colony.released == released and not trial.is_disturbed
}

test "with any luck number, even the fewest moths have one to follow, and all settle by dawn" {
  set_time_limit(240s)
  wall = mural.painted()
  var followed = Set<Pattern>()
  for luck in 1..=99 {
    var trial = Trial(wall, plan_of((:soot, 50), (:chalk, 50), luck))
    run_until(edit trial, 55.0)
    moth = trial.world.colony.find(trial.world.spotlight?.id else -1) else panic("none is followed")
    followed.add(moth.wings().pattern)
    run_until(edit trial, 71.98)
    expect trial.world.colony.tally().resting == 100
  }

  expect followed.size == 2
}

test "the luck number changes the figures, but the order of the patterns and a reload don't" {
  set_time_limit(120s)
  var wall = mural.painted(), rng = random.new(1)
  scribble(edit wall, edit rng)
  eaten = finished(wall, plan_of((:soot, 300), (:chalk, 200), 7)).world.colony.eaten
  reloaded = Bark.wearing(wall.painting())
  expect finished(reloaded, plan_of((:chalk, 200), (:soot, 300), 7)).world.colony.eaten == eaten
  expect finished(wall, plan_of((:soot, 300), (:chalk, 200), 8)).world.colony.eaten != eaten
}

test "a tap that startles no moth changes no figure, even among flying moths or beside the birds" {
  set_time_limit(120s)
  var trial = Trial(mural.painted(), plan.usual)
  run_until(edit trial, 49.0)
  expect trial.tap(bark.size / 2) == 0
  for second in 50..117 {
    run_until(edit trial, F64(second))
    expect trial.tap(vec2(-140, 330)) == 0
  }

  run_until(edit trial, 118.0)
  expect not trial.is_disturbed
  expect trial.world.colony.eaten == finished(mural.painted(), plan.usual).world.colony.eaten
}

test "a tap that startles a moth disturbs the trial for good, and its figures still add up" {
  var trial = Trial(mural.painted(), plan.usual)
  run_until(edit trial, 115.0)
  hiding = trial.world.colony.moths.count(moth => moth.rests_within(vec2(900, 800), 130))
  expect trial.tap(vec2(900, 800)) == hiding and hiding > 0
  expect trial.tap(vec2(-200, 500)) == 0
  run_until(edit trial, 118.0)
  expect trial.is_disturbed and adds_up(trial) and trial.world.colony.tally().flying >= hiding
}

test "a trial that's over stands still, and can't be disturbed" {
  var trial = finished(mural.painted(), plan.usual)
  (time, tally) = (trial.world.time, trial.world.colony.tally())
  expect trial.tap(vec2(900, 800)) is none
  trial.step()
  expect trial.world.time == time and trial.world.colony.tally() == tally and not trial.is_disturbed
}
