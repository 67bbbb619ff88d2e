// How a moth's body moves. Where it goes is decided in moth.stet.
import math { pi, tau }
import shading { Vec2, direction, mix, modulo, saturate, sin }
import ./camouflage { Slant }

const landing_distance = 4

// `height` runs from 0 on the bark to 1 in full flight. `quirk` is from 0 to 1, and gives each moth
// its own pace. `heading` is in radians.
pub data Flight {
  at: Vec2,
  quirk: F32,
  velocity: Vec2 = Vec2.zero(),
  heading: F32 = 0.0,
  height: F32 = 0.0,
  seconds_flown: F32 = 0.0,
}

// Flutters toward a goal, and returns true on reaching it.
pub fn Flight.approach(edit self, goal: Vec2, seconds: F32) -> Bool {
  distance = (goal - @at).length()
  if distance < landing_distance {
    @at = goal
    return true
  }

  // It weaves less and steers harder as it gets close, or it would circle the spot forever.
  @seconds_flown += seconds
  freedom = saturate(distance / 70)
  weave = sin(@seconds_flown * (4 + @quirk * 4) + @quirk * 90) * 1.1 * freedom
  speed = mix(60, 190 + @quirk * 70, freedom)
  wanted = ((goal - @at) / distance).rotate(direction(weave)) * speed
  @velocity = @velocity.mix(wanted, saturate(seconds * mix(20, 6, freedom)))
  @at += @velocity * seconds
  @height = mix(@height, 0.3 + freedom * 0.7, saturate(seconds * 7))
  @turn_to(@velocity.y.atan2(@velocity.x), saturate(seconds * 12))
  false
}

// Folds its wings, and shuffles round until it lies along the grain with its head uppermost.
pub fn Flight.stand(edit self, grain: Slant, seconds: F32) {
  @velocity = Vec2.zero()
  @height = max(@height - seconds * 1.5, 0)
  @turn_to(F32(grain).to_radians() + pi, saturate(seconds * 5))
}

// Hangs just off the bark, so that its wings are still the ones that she saw at rest.
pub fn Flight.dangle(edit self, hand: Vec2) { (@at, @velocity, @height) = (hand, Vec2.zero(), 0.1) }

fn Flight.turn_to(edit self, heading: F32, share: F32) {
  @heading += (modulo(heading - @heading + pi, tau) - pi) * share
}
