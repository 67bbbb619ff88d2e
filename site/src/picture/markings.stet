// What each pattern looks like. Bark and wings are colored by the same function, which is why a
// moth that matches is so hard to see. A place's x runs across the grain, and its y along it.
import math { tau }
import shading { Rgb, Vec2, cos, floor, noise, rgb, smoothstep, vec2 }
import ../rules/camouflage { Pattern }
import ./shapes { clouds, dice }

pub const stripe_spacing: F32 = 9.0

// Goes from -1 to 1 and back with each stripe.
pub fn stripe_wave(across: F32) -> F32 { cos(across * tau / stripe_spacing) }

// The markings are mixed in sRGB, as a Pattern's color and a Shade are, and then turned into light.
pub fn color(pattern: Pattern, shade: F32, at: Vec2, wave: F32) -> Rgb {
  average = rgb(F32(pattern.red), F32(pattern.green), F32(pattern.blue))
  marks = match pattern {
    :bark => fibers(at) * rgb(92, 78, 60)
    :stripes => stripes(at, wave)
    :lichen => rosettes(at)
    :soot => fibers(at * vec2(0.7, 3)) * rgb(46, 46, 52)
    :chalk => pepper(at)
    :clay => dots(at)
  }

  (average + marks + shade).map(level => (max(level, 1) / 255).pow(2.2))
}

fn fibers(at: Vec2) -> F32 {
  noise(at * vec2(0.3, 0.04)) * 0.6 + noise(at * vec2(0.8, 0.16)) * 0.4 - 0.5
}

fn stripes(at: Vec2, wave: F32) -> Rgb {
  rgb(118, 120, 78) * (smoothstep(-0.4, 0.4, wave + noise(at * 0.35) * 0.8 - 0.4) - 0.5)
}

fn rosettes(at: Vec2) -> Rgb {
  lobes = clouds(at * 0.16)
  rim = smoothstep(0.07, 0.01, (lobes - 0.5).abs())
  rgb(56, 48, 22) * (smoothstep(0.36, 0.52, lobes) - 0.65) + rgb(40, 36, 52) * (rim - 0.22)
}

fn pepper(at: Vec2) -> Rgb {
  flecks = smoothstep(0.62, 0.72, clouds(at * vec2(0.2, 0.42)))
  rgb(112, 112, 106) * (0.12 - flecks)
}

fn dots(at: Vec2) -> Rgb {
  grid = at.rotate(vec2(0.13, 0.09))
  roll = dice(grid.map(floor))
  distance = (grid - grid.map(floor) - roll * 0.4 - 0.3).length() + roll.x * 0.1
  rgb(58, 108, 96) * (smoothstep(0.3, 0.2, distance) - 0.13)
    + rgb(60, 44, 26) * (noise(at * 0.15) - 0.5)
}
