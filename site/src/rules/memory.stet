// A bird's mental picture of its prey, and the judgment that it makes with it. Nothing here can see
// a moth, the bark or another bird. It's given only glimpses.
import ./camouflage { Pattern }

// How much each remembered catch counts, newest first. Each outweighs all the older ones together.
const weights: [Int; 4] = [8, 4, 2, 1]

// How much a bird attends to a pattern that it hasn't caught lately.
const curiosity = 3

// A bird misses any moth that strikes it less than this.
const threshold = 144

// What meets the eye: a pattern, and how much it stands out from the bark.
pub data Glimpse { pattern: Pattern, contrast: u16 }

pub type Memory { pub readonly catches: List<Pattern> = [] } where catches.size <= 4

pub fn Memory.new() -> Memory { Memory {} }

pub fn Memory.remember(edit self, caught: Pattern) {
  claim @catches == [caught] + (old @catches)[..min(old @catches.size, 3)]
  claim every other: Pattern {
    other == caught or @familiarity(other) < @familiarity(caught)
  }

  claim every other: Pattern {
    other == caught or @familiarity(other) <= old @familiarity(other)
  }

  @catches.truncate(weights.size - 1)
  @catches.insert(0, caught)
}

// From 0, for a pattern that's forgotten, to 15 for one that fills the bird's mind.
pub fn Memory.familiarity(self, pattern: Pattern) -> Int {
  @weight(0, pattern) + @weight(1, pattern) + @weight(2, pattern) + @weight(3, pattern)
}

fn Memory.weight(self, age: Int, pattern: Pattern) -> Int {
  if @catches.get(age) == pattern { weights[age] } else { 0 }
}

fn Memory.salience(self, glimpse: Glimpse) -> Int {
  Int(glimpse.contrast) * (curiosity + @familiarity(glimpse.pattern))
}

pub fn Memory.notices(self, glimpse: Glimpse) -> Bool { @salience(glimpse) >= threshold }

// Which glimpse the bird goes for, if any.
pub fn Memory.pick(self, glimpses: [Glimpse]) -> Int? {
  claim (result is none) == glimpses.all(glimpse => not @notices(glimpse))
  claim if result is some(index) {
    0 <= index < glimpses.size
      and @notices(glimpses[index])
      and every other in glimpses { @salience(other) <= @salience(glimpses[index]) }
  }

  plainest = try glimpses.max_by(glimpse => @salience(glimpse))
  if @notices(plainest) { glimpses.find(plainest) } else { none }
}

pub proof fn a_perfect_match_is_safe(memory: Memory, pattern: Pattern) {
  claim not memory.notices(Glimpse { pattern, contrast: camouflage.outline })
}

pub proof fn hiding_better_never_hurts(memory: Memory, pattern: Pattern, less: u16, more: u16) {
  claim if less <= more and memory.notices(Glimpse { pattern, contrast: less }) {
    memory.notices(Glimpse { pattern, contrast: more })
  }
}

// Of two moths that are half hidden, a bird sees the kind that it last caught, and misses a kind
// that it hasn't caught lately.
pub proof fn rare_patterns_slip_by(memory: Memory, glimpse: Glimpse) {
  claim if memory.catches.first() == glimpse.pattern and glimpse.contrast >= 14 {
    memory.notices(glimpse)
  }

  claim if not memory.catches.has(glimpse.pattern) and glimpse.contrast < 48 {
    not memory.notices(glimpse)
  }
}
