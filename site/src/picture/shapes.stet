// Distances to simple outlines, which are negative inside, and ways to lay them over one another.
import shading { Rgb, Rgba, Vec2, fract, mix, noise, saturate, sqrt, vec2 }

pub fn circle(at: Vec2, center: Vec2, radius: F32) -> F32 { (at - center).length() - radius }

pub fn ellipse(at: Vec2, center: Vec2, radii: Vec2) -> F32 {
  (((at - center) / radii).length() - 1) * min(radii.x, radii.y)
}

// A line with round ends, whose thickness changes along it.
pub fn taper(at: Vec2, from: Vec2, to: Vec2, from_radius: F32, to_radius: F32) -> F32 {
  along = saturate((at - from).dot(to - from) / max((to - from).length_squared(), 0.0001))
  (at - from.mix(to, along)).length() - mix(from_radius, to_radius, along)
}

// Both shapes, with the corner between them filled in.
pub fn joined(a: F32, b: F32, rounding: F32) -> F32 {
  (a + b - sqrt((a - b) * (a - b) + rounding * rounding)) / 2
}

// How much of a pixel that's `blur` wide lies inside an outline.
pub fn inside(distance: F32, blur: F32) -> F32 { saturate(0.5 - distance / blur) }

// Lays a color over a premultiplied picture.
pub fn over(below: Rgba, color: Rgb, coverage: F32) -> Rgba { below.mix(color.opaque(), coverage) }

// Noise at three scales. Rotating by a long vector also scales, and hides the noise's grid.
pub fn clouds(at: Vec2) -> F32 {
  noise(at) * 0.55
    + noise(at.rotate(vec2(1.7, 1.3))) * 0.3
    + noise(at.rotate(vec2(2.1, -4.3))) * 0.15
}

// Two numbers from 0 to 1 that look random, for each square of a grid.
pub fn dice(square: Vec2) -> Vec2 {
  mixed = (square * vec2(0.1031, 0.0973) + 0.37).map(fract)
  stirred = mixed + mixed.dot(vec2(mixed.y, mixed.x) + 33.33)
  vec2(fract((stirred.x + stirred.y) * stirred.x), fract(stirred.x * stirred.y * 1.7))
}
