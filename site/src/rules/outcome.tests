import ../helpers/walls { coated }
import ../helpers/worlds { finished, plan_of }
import ./plan { Count }

fn scored(pattern: Pattern, surviving: Size, count: Count) -> Score {
  Score { batch: Batch { pattern, count }, eaten: count - surviving, surviving }
}

// Of 400 lichen moths and 200 clay, this many survived.
fn lichen_against_clay(lichen: Size, clay: Size) -> Outcome {
  Outcome {
    first: scored(:lichen, lichen, 400),
    second: scored(:clay, clay, 200),
    luck: 1,
    is_disturbed: false,
  }
}

test "percents are rounded with halves up, and those that differ by 10 name the safer pattern" {
  (lichen, clay, percents, verdict) = each(
    (190, 76, (48, 38), Verdict.safer(:lichen)),
    (189, 76, (47, 38), Verdict.too_close),
    (190, 77, (48, 39), Verdict.too_close),
    (153, 95, (38, 48), Verdict.safer(:clay)),
    (154, 95, (39, 48), Verdict.too_close),
    (0, 0, (0, 0), Verdict.too_close),
    (399, 200, (100, 100), Verdict.too_close),
  )
  outcome = lichen_against_clay(lichen, clay)
  expect (outcome.first.percent(), outcome.second.percent()) == percents
  expect outcome.verdict() == verdict
  expect Outcome { ..outcome, is_disturbed: true }.verdict() is none
}

test "on a coat of soot or of chalk, all of that pattern survive, and under 40% of the other" {
  set_time_limit(120s)
  on_soot = Outcome.of(finished(coated(:soot), plan.usual))
  expect on_soot.first == scored(:soot, 300, 300) and on_soot.second.percent() < 40
  expect on_soot.verdict() == Verdict.safer(:soot)

  on_chalk = Outcome.of(finished(coated(:chalk), plan.usual))
  expect on_chalk.second == scored(:chalk, 300, 300) and on_chalk.first.percent() < 40
  expect on_chalk.verdict() == Verdict.safer(:chalk)
}

test "on bare bark, the rare pattern is named as safer in at least 17 trials of 20" {
  set_time_limit(240s)
  wall = coated(:bark)
  var named = 0, rare_percents = 0, common_percents = 0
  for (common, rare) in [(Pattern.lichen, Pattern.clay), (Pattern.clay, Pattern.lichen)] {
    for luck in 1..=10 {
      outcome = Outcome.of(finished(wall, plan_of((common, 900), (rare, 100), luck)))
      if outcome.verdict() == Verdict.safer(rare) { named += 1 }
      common_percents += outcome.first.percent()
      rare_percents += outcome.second.percent()
    }
  }

  expect named >= 17
  expect 75 <= rare_percents / 20 <= 85 and 45 <= common_percents / 20 <= 55
}
