// What a child chooses for a field trial. Her guess is no part of it, so that can't sway a trial.
import json { Json }
import ./camouflage { Pattern }

pub type Count = Int where 50 <= it <= 1200 and it % 50 == 0

// It stands for all of a trial's chance.
pub type Luck = Int where 1 <= it <= 99

pub data Batch { pattern: Pattern, count: Count }
pub Batch is Json

pub data Plan { first: Batch, second: Batch, luck: Luck } where first.pattern != second.pattern
pub Plan is Json

pub const usual = Plan {
  first: Batch { pattern: :soot, count: 300 },
  second: Batch { pattern: :chalk, count: 300 },
  luck: 1,
}

pub fn Plan.count_of(self, pattern: Pattern) -> Int {
  claim if pattern == @first.pattern { result == @first.count }
  claim if pattern == @second.pattern { result == @second.count }
  claim if pattern != @first.pattern and pattern != @second.pattern { result == 0 }

  [@first, @second].first_where(batch => batch.pattern == pattern)?.count else 0
}

pub fn Plan.with_next_luck(self) -> Plan {
  claim result.first == @first and result.second == @second
  claim result.luck == (if @luck == 99 { 1 } else { @luck + 1 })

  Plan { ..self, luck: @luck % 99 + 1 }
}
