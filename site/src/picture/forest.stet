// The wood behind the trunk: sky, moon, far trees, leaves and fireflies.
import shading { Rgb, Vec2, exp, floor, mix, noise, rgb, sin, smoothstep, vec2 }
import ./light { Light }
import ./shapes { circle, clouds, dice, inside }

pub const moon: Vec2 = vec2(1185, 350)

pub fn color_at(at: Vec2, light: Light, blur: F32) -> Rgb {
  air = light.hour.zenith.mix(light.hour.horizon, smoothstep(0, 750, at.y))
  var color = air + night_sky(at, light.time, blur) * light.hour.night.powi(3)
  green = rgb(0.06, 0.19, 0.04).mix(rgb(0.02, 0.04, 0.05), light.hour.night)
  for layer in 0..3 {
    nearness = F32(layer)
    haze = 0.5 - nearness * 0.21
    softness = blur + 5 - nearness * 1.6
    wood = (rgb(0.06, 0.075, 0.06) * light.hour.shade).mix(air, haze)
    leaves = (green * (light.hour.shade + light.hour.sun * 0.4)).mix(air, haze * 0.7)
    color = color.mix(wood, inside(distance_to_tree(at, nearness), softness))
    color = color.mix(leaves, inside(distance_to_leaves(at, nearness, light.time), softness))
  }

  color * leaf_shade(at, light.time, blur)
    + rgb(1, 1.2, 0.25) * fireflies(at, light.time) * light.hour.night.powi(2)
}

// Above the trunk and below it, each bank of leaves is darker than the last.
fn leaf_shade(at: Vec2, time: F32, blur: F32) -> F32 {
  if 0 <= at.y <= 1000 { return 1 }

  var shade: F32 = 1
  for bank in 0..3 {
    shade *= mix(1, 0.7, inside(distance_to_leaves(at, 5 + F32(bank) * 2, time), blur))
  }

  shade
}

// There's one in each square of a grid, low down among the bushes.
fn fireflies(at: Vec2, time: F32) -> F32 {
  square = (at / 90).map(floor)
  phase = dice(square) * 40 + vec2(0.5, 0.37) * time
  distance = (at - (square + 0.5) * 90 - phase.map(sin) * 28).length()
  blink = smoothstep(-0.2, 0.7, sin(phase.x * 3))
  exp(1.2 - distance * 0.55) * blink * smoothstep(450, 700, at.y)
}

fn night_sky(at: Vec2, time: F32, blur: F32) -> Rgb {
  square = (at / 34).map(floor)
  roll = dice(square)
  star = inside(circle(at, (square + roll * 0.8 + 0.1) * 34, roll.x * 1.4 - 0.3), blur * 1.5)
  twinkle = 0.6 + sin(time * 3 + roll.y * 50) * 0.4
  disk = inside(circle(at, moon, 30), blur) * mix(0.5, 1.2, clouds(at * 0.07))
  halo = exp((at - moon).length() / -60) * 0.3
  rgb(0.95, 0.95, 0.85) * max(star * twinkle, disk) + rgb(0.4, 0.6, 1) * halo
}

// Each layer is cut into strips, with a tree in each. None stands in front of the moon.
fn distance_to_tree(at: Vec2, nearness: F32) -> F32 {
  spacing = 70 + nearness * 55
  strip = floor(at.x / spacing)
  roll = dice(vec2(strip, nearness))
  foot = (strip + 0.3 + roll.x * 0.4) * spacing
  if (foot - moon.x).abs() < 50 { return 100 }

  lean = sin(at.y * 0.004 + roll.y * 9) * spacing * 0.1
  (at.x - foot - lean).abs() - spacing * (0.035 + roll.y * 0.05 + at.y * 0.00003)
}

// Leaves hang from above, and bushes grow from below.
fn distance_to_leaves(at: Vec2, nearness: F32, time: F32) -> F32 {
  swayed = at + vec2(sin(time * 0.6 + at.y * 0.01 + nearness) * 3 + nearness * 300, 0)
  lumps = clouds(swayed * 0.011) * 230 + noise(swayed.rotate(vec2(0.08, 0.06))) * 44
  370 + nearness * 80 - (at.y - 500).abs() - lumps
}
