// How a moth looks. At rest it shows only its patterned forewings. In flight it spreads them, and
// flashes the bright hindwings that they hid.
import gpu
import graphics { RenderPass }
import shading {
  Quad, Rgb, Rgba, Vec2, black, direction, mix, rgb, sin, smoothstep, srgb, transparent, vec2,
}
import ../rules/camouflage { Look, Pattern }
import ../rules/moth { Moth }
import ./light { Light }
import ./markings
import ./shapes { inside, joined, over, taper }
import ./trunk

const wing_length: F32 = 13.0

// There's one for each Pattern.
const hindwings: [Rgb; 6] = [
  srgb(0xffd27a), srgb(0xff5040), srgb(0xd8ff9a), srgb(0x7aa2ff), srgb(0xffffff), srgb(0xff9ec4),
]

// `lift` runs from 0 on the bark to 1 in the air. `flap` is how wide the beating wings look.
pub data Figure {
  at: Vec2,
  forward: Vec2,
  pattern: Pattern,
  shade: F32,
  size: F32 = wing_length,
  lift: F32 = 0.0,
  flap: F32 = 1.0,
  quirk: F32 = 0.0,
}

pub fn Figure.still(wings: Look, at: Vec2, forward: Vec2) -> Figure {
  Figure { at, forward, pattern: wings.pattern, shade: F32(wings.shade) }
}

pub fn Figure.of(moth: Moth) -> Figure {
  body = moth.body
  beat = sin(body.seconds_flown * (34 + body.quirk * 14) + body.quirk * 70)
  Figure {
    ..Figure.still(moth.wings(), body.at, direction(body.heading)),
    size: wing_length * (0.88 + body.quirk * 0.24)
      * (1 + body.height * (body.quirk.powi(6) * 0.8 - 0.05)),
    lift: body.height,
    flap: mix(1, 0.72 + beat * 0.28, smoothstep(0, 0.4, body.height)),
    quirk: body.quirk,
  }
}

pub fn Figure.quad(self) -> Quad {
  Quad {
    center: @at,
    across: @forward.perpendicular() * @size * @flap * 1.25,
    down: @forward * @size * -1.25,
  }
}

fn Figure.shadow_at(self, uv: Vec2, blur: F32) -> Rgba {
  at = on_body(uv)
  distance = min(distance_to_wing(@on_forewing(at)), distance_to_wing(@on_hindwing(at)))
  black.with_alpha(inside(distance, blur / @size + @lift * 0.2) * 0.5)
}

// The color is premultiplied.
pub fn Figure.color_at(self, uv: Vec2, light: Rgb, blur: F32) -> Rgba {
  (at, edge) = (on_body(uv), blur / @size)
  (fore, hind) = (@on_forewing(at), @on_hindwing(at))
  disguise =
    markings.color(@pattern, @shade, at * @size + @quirk * 500, markings.stripe_wave(at.x * @size))
  feeler = taper(at, vec2(0.03, -0.5), vec2(0.26, mix(-0.5, -0.8, @lift)), 0.01, 0.025)
  torso = taper(at, vec2(0, -0.42), vec2(0, 0.3), 0.11, 0.05)

  var color = over(
    transparent,
    @hindwing_color(hind),
    inside(distance_to_wing(hind), edge) * smoothstep(0, 0.2, @lift),
  )
  color = over(color, disguise * @veins(fore), inside(distance_to_wing(fore), edge))
  color = over(color, disguise * mix(0.85, 0.4, @lift), inside(min(torso, feeler), edge))
  color * light.opaque()
}

// A moth is symmetrical, so x is the distance from its spine, and y runs toward its tail. Both are
// in wing lengths.
fn on_body(uv: Vec2) -> Vec2 { vec2((uv.x - 0.5).abs(), uv.y - 0.5) * 2.5 }

// On a wing, x runs from its root to its tip.
fn Figure.on_forewing(self, at: Vec2) -> Vec2 {
  (at - vec2(0, mix(-0.5, -0.25, @lift))).rotate(direction(mix(-1.1, 0.12, @lift)))
}

fn Figure.on_hindwing(self, at: Vec2) -> Vec2 {
  (at - vec2(0, mix(-0.45, -0.2, @lift))).rotate(direction(mix(-1.1, -0.8, @lift))) * 1.15
}

fn distance_to_wing(at: Vec2) -> F32 {
  sides = at.y.abs() * 0.86 - at.x * 0.5 - 0.04
  -joined(-sides, 1 - at.length() - at.y * 0.3, 0.14)
}

fn Figure.veins(self, at: Vec2) -> F32 {
  ribs = sin(at.y / (at.x.abs() + 0.2) * 34) * 0.07
  border = smoothstep(-0.1, 0, distance_to_wing(at))
  (1 + ribs + @lift * 0.35) * (1 - border * mix(0.08, 0.5, @lift))
}

fn Figure.hindwing_color(self, at: Vec2) -> Rgb {
  band = smoothstep(0.08, 0.04, (at.length() - 0.76).abs())
  hindwings[Int(@pattern)].mix(rgb(0.04, 0.02, 0.03), band * 0.8)
}

pub fn draw(edit pass: RenderPass, figures: List<Figure>, light: Light, blur: F32) {
  items = gpu.Buffer.of(figures)
  pass.draw_quads(
    items,
    :alpha,
    moth => light.shadow_of(moth.quad(), 0.8 + moth.lift * 11),
    (pixel, moth) => moth.shadow_at(pixel.uv, blur) * trunk.solidity(pixel.position_2d()),
  )
  pass.draw_quads(
    items,
    :premultiplied,
    moth => moth.quad(),
    (pixel, moth) => {
      lit_by = light.on_trunk(pixel.position_2d()).mix(light.in_air(), moth.lift)
      moth.color_at(pixel.uv, lit_by, blur)
    },
  )
}
