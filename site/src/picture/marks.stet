// The rings and the badges that are drawn over the trunk to point things out, and a tap's ripple.
import gpu
import graphics { RenderPass }
import shading { Quad, Rgb, Rgba, Vec2, black, rgb, smoothstep, transparent, vec2 }
import ../rules/sign { Sign }
import ../rules/world { World, tap_radius }
import ./shapes { circle, inside, over, taper }

pub const cream: Rgb = rgb(1, 0.95, 0.8)
const badge_radius: F32 = 15.0

pub data Ring { at: Vec2, radius: F32, color: Rgb = cream, width: F32 = 3.0, opacity: F32 = 1.0 }

// Each ring has a dark rim, so that it shows on any paint.
pub fn draw(edit pass: RenderPass, rings: List<Ring>, blur: F32) {
  pass.draw_quads(
    gpu.Buffer.of(rings),
    :premultiplied,
    ring => Quad.square(ring.at, ring.radius + ring.width + 4),
    (pixel, ring) => {
      distance = circle(pixel.position_2d(), ring.at, ring.radius).abs() - ring.width / 2
      rim = over(transparent, black, inside(distance - 1.5, blur) * 0.85)
      over(rim, ring.color, inside(distance, blur)) * ring.opacity
    },
  )
}

// A tap's ripple spreads as far as the moths that it counted, and lingers there.
pub fn ripples(world: World) -> List<Ring> {
  tap = world.last_tap else return []
  age = F32(world.time - tap.time)
  [
    Ring {
      at: tap.at,
      radius: tap_radius * smoothstep(-0.1, 0.25, age),
      width: 4,
      opacity: smoothstep(2.5, 1, age),
    },
  ]
}

// The distance to a sign's outline, from a place that's measured from its middle.
fn distance_to(sign: Sign, at: Vec2) -> F32 {
  match sign {
    :tick => min(pen(at, vec2(-7, 1), vec2(-2, 6)), pen(at, vec2(-2, 6), vec2(6, -6)))
    :dash => pen(at, vec2(-7, 0), vec2(7, 0))
    :cross => pen(at.abs(), vec2(0, 0), vec2(5.5, 5.5))
  }
}

fn pen(at: Vec2, from: Vec2, to: Vec2) -> F32 { taper(at, from, to, 2, 2) }

pub data Badge { at: Vec2, sign: Sign, color: Rgb, opacity: F32 }

// The color is premultiplied.
fn Badge.color_at(self, place: Vec2, blur: F32) -> Rgba {
  edge = circle(place, @at, badge_radius)
  disk = over(transparent, black, inside(edge, blur))
  rimmed = over(disk, @color, inside((edge + 2).abs() - 1, blur))
  over(rimmed, cream, inside(distance_to(@sign, place - @at), blur)) * @opacity
}

pub fn draw_badges(edit pass: RenderPass, shown: List<Badge>, blur: F32) {
  pass.draw_quads(
    gpu.Buffer.of(shown),
    :premultiplied,
    badge => Quad.square(badge.at, badge_radius + 4),
    (pixel, badge) => badge.color_at(pixel.position_2d(), blur),
  )
}
