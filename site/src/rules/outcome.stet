// What a finished trial found, and what that says about the moths.
import json { Json }
import ./camouflage { Pattern }
import ./plan { Batch, Luck }
import ./trial { Trial }

// Percents that are closer than this are too close to call.
const clear_margin = 10

// A child's guess is one of these too.
pub type Verdict = safer(Pattern) | too_close

pub fn Verdict.label(self) -> Text {
  match self {
    :safer(pattern) => "{pattern.label} moths are safer"
    :too_close => "Too close to call"
  }
}

// How one pattern's moths fared. Those that survived are resting or flying.
pub data Score { batch: Batch, eaten: Size, surviving: Size } where eaten + surviving == batch.count
pub Score is Json

// The share that survived, to the nearest percent, with halves going up.
pub fn Score.percent(self) -> Int { (@surviving * 200 + @batch.count) / (@batch.count * 2) }

pub data Outcome { first: Score, second: Score, luck: Luck, is_disturbed: Bool }
pub Outcome is Json

pub fn Outcome.of(trial: Trial) -> Outcome {
  Outcome {
    first: score(trial, trial.plan.first),
    second: score(trial, trial.plan.second),
    luck: trial.plan.luck,
    is_disturbed: trial.is_disturbed,
  }
}

fn score(trial: Trial, batch: Batch) -> Score {
  (colony, kind) = (trial.world.colony, Int(batch.pattern))
  Score { batch, eaten: colony.eaten[kind], surviving: colony.census()[kind] }
}

// It goes by the percents that are shown. A disturbed trial has none.
pub fn Outcome.verdict(self) -> Verdict? {
  if @is_disturbed { return none }

  lead = @first.percent() - @second.percent()
  if lead.abs() < clear_margin { return :too_close }
  :safer(if lead > 0 { @first.batch.pattern } else { @second.batch.pattern })
}

pub fn Outcome.headline(self) -> Text { @verdict()?.label() else "Disturbed" }
