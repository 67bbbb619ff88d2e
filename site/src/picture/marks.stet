// The rings that are drawn over the trunk, to point things out.
import gpu
import graphics { RenderPass }
import shading { Quad, Rgb, Vec2, black, rgb, smoothstep, transparent }
import ../rules/world { World, tap_radius }
import ./shapes { circle, inside, over }

const cream: Rgb = rgb(1, 0.95, 0.8)

pub data Ring { at: Vec2, radius: F32, color: Rgb = cream, width: F32 = 3.0, opacity: F32 = 1.0 }

// Each ring has a dark rim, so that it shows on any paint.
pub fn draw(edit pass: RenderPass, rings: List<Ring>, blur: F32) {
  pass.draw_quads(
    gpu.Buffer.of(rings),
    :premultiplied,
    ring => Quad.square(ring.at, ring.radius + ring.width + 4),
    (pixel, ring) => {
      distance = circle(pixel.position_2d(), ring.at, ring.radius).abs() - ring.width / 2
      rim = over(transparent, black, inside(distance - 1.5, blur) * 0.85)
      over(rim, ring.color, inside(distance, blur)) * ring.opacity
    },
  )
}

// A tap's ripple spreads as far as the moths that it counted, and lingers there.
pub fn ripples(world: World) -> List<Ring> {
  tap = world.last_tap else return []
  age = F32(world.time - tap.time)
  [
    Ring {
      at: tap.at,
      radius: tap_radius * smoothstep(-0.1, 0.25, age),
      width: 4,
      opacity: smoothstep(2.5, 1, age),
    },
  ]
}
