// One moth's search for a perch. Other modules can't write a Search's fields, so however a moth
// flies, it can only come to rest on the best of the spots that it has sampled.
import ./bark { Bark, Spot }
import ./camouflage { Block, Look, contrast }

// A spot, and how its block looked when the moth last stood there. It may have been painted since.
pub data Sample { spot: Spot, seen: Block }

// How much these wings would show here, once they were turned to the grain under their middle.
pub fn Sample.contrast_with(self, wings: Look) -> Int {
  contrast(wings.lined_up_with(@seen.middle), @seen)
}

// A moth that has no perch is flying.
pub type Search {
  pub readonly wings: Look,
  pub readonly samples: List<Sample> = [],
  pub readonly perch: Sample? = none,
}
  claim if @perch is some(perch) { @samples.has(perch) }
  claim if @perch is some(perch) {
    every other in @samples { perch.contrast_with(@wings) <= other.contrast_with(@wings) }
  }
  claim if @perch is some(perch) { @wings.grain == perch.seen.middle.grain }
  // A moth has as many spots to choose from as it has samples.
  claim every later in 0..@samples.size {
    every earlier in 0..later { @samples[earlier].spot != @samples[later].spot }
  }

pub fn Search.new(wings: Look) -> Search {
  claim result.wings == wings and result.samples.is_empty() and result.perch is none

  Search { wings }
}

// Each flight is a new search, so a moth can't go back to a spot without sampling it again.
pub fn Search.take_off(edit self) {
  claim @wings == old @wings and @samples.is_empty() and @perch is none

  self = Search(@wings)
}

// A second look at a spot takes the place of the first.
pub fn Search.sample(edit self, bark: Bark, spot: Spot) {
  spec now = Sample { spot, seen: bark.block_at(spot) }
  claim if (old @samples).all(was => was.spot != spot) {
    @samples == old @samples + [now]
  } else {
    @samples.size == old @samples.size and every index, was in old @samples {
      @samples[index] == (if was.spot == spot { now } else { was })
    }
  }

  claim @wings == old @wings and @perch is none

  @perch = none
  sample = Sample { spot, seen: bark.block_at(spot) }
  if @samples.find_where(was => was.spot == spot) is some(index) {
    @samples[index] = sample
  } else {
    @samples.push(sample)
  }
}

pub fn Search.best(self) -> read Sample? {
  claim (result is none) == @samples.is_empty()
  claim if result is some(best) { @samples.has(best) }
  claim if result is some(best) {
    every other in @samples { best.contrast_with(@wings) <= other.contrast_with(@wings) }
  }

  @samples.min_by(sample => sample.contrast_with(@wings))
}

// A moth that has sampled nothing stays in the air.
pub fn Search.settle(edit self) {
  claim (@perch is none) == @samples.is_empty()
  claim @samples == old @samples
  claim @wings.pattern == old @wings.pattern and @wings.shade == old @wings.shade

  best = copy (@best() else return)
  @wings = @wings.lined_up_with(best.seen.middle)
  @perch = best
}
