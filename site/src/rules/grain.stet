// The grain that the tree grew with. Moths read it and the shaders draw it, from the same formula.
import shading { Vec2, direction, exp, noise, vec2 }
import ./camouflage { Slant }

pub const knots: [Vec2; 3] = [vec2(610, 440), vec2(180, 560), vec2(900, 130)]

// Furrows run along the lines on which this stays the same. It's about x, but wanders, and parts
// around each knot.
pub fn across(at: Vec2) -> F32 {
  var place = at.x + (noise(at * vec2(0.003, 0.0035) + 7.0) - 0.5) * 110
  for k in 0..3 {
    offset = (at - knots[k]) * vec2(1, 0.6)
    place -= offset.x * 0.8 * exp(offset.length_squared() / -4200)
  }

  place
}

pub fn slant_at(at: Vec2) -> Slant {
  here = across(at)
  slant_of(vec2(across(at + vec2(1, 0)) - here, across(at + vec2(0, 1)) - here).perpendicular())
}

pub fn slant_of(line: Vec2) -> Slant {
  line.y.atan2(line.x).to_degrees().round().to_int_clamped(-180, 180).floor_mod(180)
}

// A step of one unit along a slant, which never leads upward.
pub fn along(slant: Slant) -> Vec2 { direction(F32(slant).to_radians()) }
