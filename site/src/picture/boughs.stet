// How a branch looks, with its leaves.
import shading {
  Quad, Rgba, Vec2, direction, exp, mix, noise, rgb, sin, smoothstep, transparent, vec2,
}
import ../rules/branches { Branch }
import ./light { Light }
import ./shapes { dice, inside, over }

const length: F32 = 330.0
const leaf_count = 11

pub fn quad(branch: Branch) -> Quad {
  Quad.rectangle(branch.top(length * 0.6), vec2(length * 1.3, 260), 0)
}

// The color is premultiplied.
pub fn color_at(branch: Branch, at: Vec2, light: Light, blur: F32) -> Rgba {
  out = (at.x - branch.root.x) * branch.side
  thickness = 24 * (1 - out / length) + exp(out / -34) * 44
  depth = at.y - branch.top(out).y
  roundness = mix(1.3, 0.3, smoothstep(0, max(thickness, 1), depth))
  wood = rgb(0.17, 0.1, 0.055) * roundness * (0.5 + noise(vec2(out * 0.05, depth * 0.45)))

  var color = transparent
  for k in 0..leaf_count {
    color = with_leaf(color, branch, F32(k), at, light.time, blur)
  }

  color = over(color, wood, inside(max(-depth, depth - thickness), blur))
  color * (light.hour.shade * 0.7 + light.hour.sun * 0.4).opaque()
}

// The leaves that are near the trunk all hang down, which leaves room for the birds.
fn with_leaf(below: Rgba, branch: Branch, number: F32, at: Vec2, time: F32, blur: F32) -> Rgba {
  roll = dice(vec2(number, branch.root.y))
  hang: F32 = if number > 4 and number.floor_mod(2) == 1 { 1 } else { -1 }
  angle = hang * (0.7 + roll.x * 0.6 - number * 0.04) + sin(time * 1.3 + number) * 0.08
  stalk = branch.top(85 + number * 24) + vec2(0, 4)
  on_leaf = ((at - stalk) * vec2(branch.side, 1)).rotate(direction(angle))
  lens = vec2(on_leaf.x - 34, on_leaf.y.abs() + 30).length() - 44
  veins = smoothstep(0.7, 1, sin((on_leaf.x - on_leaf.y.abs()) * 0.7)) * 0.2
    + smoothstep(1.2, 0, on_leaf.y.abs()) * 0.5
  green = rgb(0.09, 0.28, 0.03).mix(rgb(0.3, 0.46, 0.05), roll.y)
  over(below, green * (1 + veins + on_leaf.y * 0.02), inside(lens, blur))
}
