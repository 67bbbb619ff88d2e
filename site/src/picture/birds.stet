// How a bird looks. It's drawn facing right, around the middle of its body, and then mirrored and
// tilted into place.
import gpu
import graphics { RenderPass }
import math { pi }
import shading {
  Quad, Rgb, Rgba, Vec2, black, direction, mix, noise, rgb, sin, smoothstep, srgb, transparent,
  vec2, white,
}
import ../rules/bird { Bird }
import ./light { Light }
import ./moths { Figure }
import ./shapes { circle, ellipse, inside, joined, over, taper }
import ./trunk

const reach: F32 = 72.0
const head: Vec2 = vec2(20, -13)
const ink: Rgb = rgb(0.012, 0.01, 0.012)

pub data Plumage { back: Rgb, breast: Rgb, cap: Rgb, cheek: Rgb, wing: Rgb }

fn plumage(back: u32, breast: u32, cap: u32, cheek: u32, wing: u32) -> Plumage {
  Plumage {
    back: srgb(back),
    breast: srgb(breast),
    cap: srgb(cap),
    cheek: srgb(cheek),
    wing: srgb(wing),
  }
}

// There's one for each Species.
const plumages: [Plumage; 6] = [
  plumage(0xb8956a, 0xff7a2e, 0xb8956a, 0xff7a2e, 0x8a6a45),
  plumage(0x9cc07a, 0xffe04a, 0x3d95f0, 0xffffff, 0x3d85e0),
  plumage(0x8fabd0, 0xf7b877, 0x7f9cc4, 0xfff6e8, 0x66829f),
  plumage(0x93b25a, 0xf8d830, 0x22262f, 0xffffff, 0x5f7788),
  plumage(0xb0703f, 0xf59a88, 0x8aa5c8, 0xf08c70, 0x3c3a42),
  plumage(0xa9b860, 0xf3ecd0, 0xffb81f, 0xe4e3bc, 0x6f7c3e),
]

// `spread` is 0 for folded wings and 1 for open ones, and `beat` goes from -1, down, to 1, up.
pub data Pose {
  at: Vec2,
  facing: F32,
  plumage: Plumage,
  tilt: F32 = 0.0,
  spread: F32 = 0.0,
  beat: F32 = 0.0,
  is_asleep: Bool = false,
}

pub fn Pose.of(bird: Bird, time: F32) -> Pose {
  own_time = time + F32(Int(bird.species)) * 1.7
  pose = Pose { at: bird.at(), facing: bird.facing, plumage: plumages[Int(bird.species)] }
  match bird.activity {
    :roosting => Pose { ..pose, tilt: sin(own_time * 2) * 0.04 - 0.25, is_asleep: true }
    :looking => Pose { ..pose, tilt: sin(own_time * 7) * 0.12 - 0.1 }
    :swallowing(_) => Pose { ..pose, tilt: mix(0.45, -0.2, bird.progress()) }
    :pouncing(_, _) => Pose {
      ..pose.in_flight(bird, own_time),
      tilt: bird.progress().powi(3) * 0.45,
    }
    :moving_on | :going_home => pose.in_flight(bird, own_time)
  }
}

// A short trip is a hop, and a long one takes wings.
fn Pose.in_flight(self, bird: Bird, time: F32) -> Pose {
  distance = (bird.to - bird.from).length()
  arc = sin(bird.progress() * pi)
  Pose {
    ..self,
    at: @at - vec2(0, arc * (6 + distance * 0.1)),
    tilt: (bird.to.y - bird.from.y) / (distance + 1) * arc * 0.5,
    spread: smoothstep(0, 0.3, arc) * smoothstep(50, 110, distance),
    beat: sin(time * 30),
  }
}

fn Pose.quad(self) -> Quad {
  (forward, mirror) = (direction(@tilt) * reach, vec2(@facing, 1))
  Quad { center: @at, across: forward * mirror, down: forward.perpendicular() * mirror }
}

fn Pose.beak(self) -> Vec2 {
  @at + vec2(44, -12).rotate(direction(@tilt)) * vec2(@facing, 1)
}

// The color is premultiplied.
fn Pose.color_at(self, uv: Vec2, blur: F32) -> Rgba {
  at = (uv * 2 - 1) * reach
  body = joined(taper(at, vec2(2, 0), vec2(-26, -1), 19, 6), circle(at, head, 13.5), 7)
  tail = taper(at, vec2(-22, -2), vec2(-54, -9), 4, 4.5 + @spread * 3)
  beak = taper(at, vec2(33, -12.5), vec2(44, -12), 3.2, 0.3)
  wing = @on_wing(at)
  feathers = @distance_to_wing(wing)

  // A dark line all round keeps the bird clear of whatever is painted behind it.
  outline = min(min(body, tail), min(beak, feathers)) - 1.1
  var color = over(transparent, ink, inside(min(outline, @distance_to_legs(at)), blur))
  color = over(color, @plumage.wing * (0.8 + sin(at.y * 2 - at.x * 0.45) * 0.2), inside(tail, blur))
  color = over(color, rgb(0.3, 0.24, 0.16), inside(beak, blur))
  color = over(color, @body_color(at, blur), inside(body, blur))
  color = over(color, @plumage.wing * 0.35, inside(feathers - 0.7, blur))
  over(color, @wing_color(wing), inside(feathers, blur))
}

// On the wing, x runs from the shoulder to the tip.
fn Pose.on_wing(self, at: Vec2) -> Vec2 {
  (at - vec2(0, -5)).rotate(direction(pi + 0.12 - @spread * (0.35 + @beat * 1.2)))
}

fn Pose.distance_to_wing(self, at: Vec2) -> F32 {
  (wrist, breadth) = (vec2(14 + @spread * 8, @spread * -3), 7.5 + @spread * 6.5)
  min(
    taper(at, vec2(0, 0), wrist, 9.5, breadth),
    taper(at, wrist, vec2(33 + @spread * 22, 0), breadth, 2),
  )
}

fn Pose.distance_to_legs(self, at: Vec2) -> F32 {
  leg = vec2((at.x - 2).abs(), at.y + @spread * 9)
  min(taper(leg, vec2(3, 16), vec2(5, 26), 1, 0.9), taper(leg, vec2(2, 27), vec2(9, 27), 0.9, 0.9))
}

fn Pose.body_color(self, at: Vec2, blur: F32) -> Rgb {
  down = noise(at * vec2(0.2, 0.8))
  var color = @plumage.back.mix(@plumage.breast, smoothstep(-2, 2, at.y + at.x * 0.35 + down * 3))
  color = color.mix(rgb(0.9, 0.86, 0.76), smoothstep(8, 20, at.y - at.x * 0.45))
  color = color.mix(@plumage.cap, inside(circle(at, head + vec2(-2, -5), 14), 2))
  color = color.mix(@plumage.cheek, inside(ellipse(at, head + vec2(4, 2), vec2(13, 8)), 1.5))
  color *= 1.02 - at.y * 0.008 - down * 0.16

  eye = circle(at, head + vec2(6, -1.5), 2.7)
  if @is_asleep {
    return color.mix(ink, inside(max(eye.abs() - 0.6, head.y - 1.5 - at.y), blur))
  }

  color
    .mix(ink, inside(eye, blur))
    .mix(white, inside(circle(at, head + vec2(6.9, -2.4), 0.9), blur))
}

fn Pose.wing_color(self, at: Vec2) -> Rgb {
  quills = sin(at.y / (at.x.abs() + 16) * 60) * smoothstep(8, 16, at.x)
  bar = smoothstep(2, 1, (at.length() - 11).abs()) * smoothstep(2, 6, at.x)
  (@plumage.wing * (1 + quills * 0.35)).mix(white, bar * 0.75)
}

pub fn draw(edit pass: RenderPass, flock: [Bird], light: Light, blur: F32) {
  poses = gpu.Buffer.of(flock.map(bird => Pose.of(bird, light.time)))
  pass.draw_quads(
    poses,
    :alpha,
    pose => light.shadow_of(pose.quad(), 6 + pose.spread * 20),
    (pixel, pose) => {
      black.with_alpha(pose.color_at(pixel.uv, 5).a * 0.5 * trunk.solidity(pixel.position_2d()))
    },
  )
  moths.draw(edit pass, flock.filter_map(bird => mouthful(bird, light.time)), light, blur)
  pass.draw_quads(
    poses,
    :premultiplied,
    pose => pose.quad(),
    (pixel, pose) => pose.color_at(pixel.uv, blur) * light.in_air().opaque(),
  )
}

fn mouthful(bird: Bird, time: F32) -> Figure? {
  :swallowing(wings) = bird.activity else return none
  moth = Figure.still(wings, Pose.of(bird, time).beak(), vec2(-bird.facing, 0))
  Figure { ..moth, lift: 1, size: moth.size * (1.4 - bird.progress().powi(3)) }
}
