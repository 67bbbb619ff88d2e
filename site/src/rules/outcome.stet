// What a finished trial found, and what that says about the moths.
import json { Json }
import ./camouflage { Pattern }
import ./plan { Batch, Luck }
import ./trial { Trial }

// Percents that are closer than this are too close to call.
const clear_margin = 10

// A child's guess is one of these too.
pub type Verdict = safer(Pattern) | too_close

pub fn Verdict.label(self) -> Text {
  match self {
    :safer(pattern) => "{pattern.label} moths are safer"
    :too_close => "Too close to call"
  }
}

// How one pattern's moths fared. Those that survived are resting or flying.
pub data Score { batch: Batch, eaten: Size, surviving: Size } where eaten + surviving == batch.count
pub Score is Json

// The share that survived, to the nearest percent, with halves going up.
pub fn Score.percent(self) -> Int {
  claim (2 * result - 1) * @batch.count <= 200 * @surviving < (2 * result + 1) * @batch.count

  (@surviving * 200 + @batch.count) / (@batch.count * 2)
}

pub data Outcome { first: Score, second: Score, luck: Luck, is_disturbed: Bool }
pub Outcome is Json

pub fn Outcome.of(trial: Trial) -> Outcome {
  claim is_score_in(result.first, trial) and result.first.batch == trial.plan.first
  claim is_score_in(result.second, trial) and result.second.batch == trial.plan.second
  claim result.luck == trial.plan.luck and result.is_disturbed == trial.is_disturbed

  Outcome {
    first: score(trial, trial.plan.first),
    second: score(trial, trial.plan.second),
    luck: trial.plan.luck,
    is_disturbed: trial.is_disturbed,
  }
}

spec fn is_score_in(found: Score, trial: Trial) -> Bool {
  found.eaten == trial.world.colony.eaten[Int(found.batch.pattern)]
    and found.surviving
      == trial.world.colony.moths.count(moth => moth.wings().pattern == found.batch.pattern)
}

fn score(trial: Trial, batch: Batch) -> Score {
  (colony, kind) = (trial.world.colony, Int(batch.pattern))
  Score { batch, eaten: colony.eaten[kind], surviving: colony.census()[kind] }
}

spec fn kept_more(a: Score, b: Score) -> Bool {
  a.surviving * b.batch.count > b.surviving * a.batch.count
}

proof fn a_higher_percent_kept_more(a: Score, b: Score) {
  claim if a.percent() > b.percent() { kept_more(a, b) }

  // Rounding moves each share by half a percent at most, so it can't change their order.
  prove 200 * a.surviving * b.batch.count >= (2 * a.percent() - 1) * a.batch.count * b.batch.count
  prove 200 * b.surviving * a.batch.count < (2 * b.percent() + 1) * a.batch.count * b.batch.count
}

// It goes by the percents that are shown. A disturbed trial has none.
pub fn Outcome.verdict(self) -> Verdict? {
  claim (result is none) == @is_disturbed
  claim if not @is_disturbed {
    if @first.percent() >= @second.percent() + 10 {
      result == Verdict.safer(@first.batch.pattern)
    } else if @second.percent() >= @first.percent() + 10 {
      result == Verdict.safer(@second.batch.pattern)
    } else {
      result == Verdict.too_close
    }
  }

  // However many there were of each, a pattern that's called safer kept more of its share.
  claim if result is some(:safer(pattern)) {
    (pattern == @first.batch.pattern and kept_more(@first, @second))
      or (pattern == @second.batch.pattern and kept_more(@second, @first))
  }

  if @is_disturbed { return none }

  // Either pattern may be ahead.
  proof a_higher_percent_kept_more(@first, @second)
  proof a_higher_percent_kept_more(@second, @first)
  lead = @first.percent() - @second.percent()
  if lead.abs() < clear_margin { return :too_close }
  :safer(if lead > 0 { @first.batch.pattern } else { @second.batch.pattern })
}

pub fn Outcome.headline(self) -> Text { @verdict()?.label() else "Disturbed" }
