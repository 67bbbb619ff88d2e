// The sign that says how well a spot hides a moth, for someone who can't tell green from red.
import ./memory { Glimpse, Memory }

// Both come from what birds notice (memory.stet). From the first contrast, a bird is sure to notice
// the pattern that it caught last. From the second, it notices even one that it has never caught.
const shows_if_last_caught = 14
const shows_to_any_bird = 48

pub type Sign = tick | dash | cross

pub fn Sign.of(contrast: Int) -> Sign {
  if contrast < shows_if_last_caught {
    :tick
  } else if contrast < shows_to_any_bird {
    :dash
  } else {
    :cross
  }
}

pub spec fn stands_for(sign: Sign, contrast: Int) -> Bool {
  (sign == :tick) == (contrast <= 13) and (sign == :cross) == (contrast >= 48)
}

pub proof fn signs_go_by_what_birds_notice(bird: Memory, seen: Glimpse) {
  claim if Sign.of(seen.contrast) != :tick and bird.catches.first() == seen.pattern {
    bird.notices(seen)
  }

  claim if Sign.of(seen.contrast) == :cross { bird.notices(seen) }
}
