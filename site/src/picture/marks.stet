// The rings that are drawn over the trunk, to point things out.
import gpu
import graphics { RenderPass }
import shading { Quad, Rgb, Vec2, black, rgb, smoothstep, transparent }
import ../rules/world { World, tap_radius }
import ./shapes { circle, inside, over }

const cream: Rgb = rgb(1, 0.95, 0.8)
const good_match: Rgb = rgb(0.1, 1, 0.35)
const bad_match: Rgb = rgb(1, 0.08, 0.25)
const dot_spacing: F32 = 14.0

pub data Ring { at: Vec2, radius: F32, color: Rgb = cream, width: F32 = 3.0, opacity: F32 = 1.0 }

// Each ring has a dark rim, so that it shows on any paint.
pub fn draw(edit pass: RenderPass, rings: List<Ring>, blur: F32) {
  pass.draw_quads(
    gpu.Buffer.of(rings),
    :premultiplied,
    ring => Quad.square(ring.at, ring.radius + ring.width + 4),
    (pixel, ring) => {
      distance = circle(pixel.position_2d(), ring.at, ring.radius).abs() - ring.width / 2
      rim = over(transparent, black, inside(distance - 1.5, blur) * 0.85)
      over(rim, ring.color, inside(distance, blur)) * ring.opacity
    },
  )
}

// A tap's ripple spreads as far as the moths that it counted, and lingers there.
pub fn ripples(world: World) -> List<Ring> {
  tap = world.last_tap else return []
  age = F32(world.time - tap.time)
  [
    Ring {
      at: tap.at,
      radius: tap_radius * smoothstep(-0.1, 0.25, age),
      width: 4,
      opacity: smoothstep(2.5, 1, age),
    },
  ]
}

// Rings the moth in the spotlight, and each spot that it has sampled. The better a spot would hide
// it, the greener that ring is, and the best has a second one.
pub fn search(world: World) -> List<Ring> {
  spotlight = world.spotlight else return []
  moth = world.colony.find(spotlight.id) else return []
  samples = moth.search.samples
  var rings = List<Ring>()
  for k, sample in samples {
    at = sample.spot.center()
    rings.append(dotted_line(at, samples.get(k + 1)?.spot.center() else moth.body.at))
    exposure = smoothstep(6, 50, F32(sample.contrast_with(moth.wings())))
    rings.push(Ring { at, radius: 17, width: 7, color: good_match.mix(bad_match, exposure) })
  }

  if moth.search.best() is some(best) {
    rings.push(Ring { at: best.spot.center(), radius: 27, width: 2 })
  }

  rings.push(Ring { at: moth.body.at, radius: 27, width: 5 })
  rings.map(ring => Ring { ..ring, opacity: smoothstep(0, 1, F32(spotlight.until - world.time)) })
}

// The dots stop short of the rings at each end.
fn dotted_line(from: Vec2, to: Vec2) -> List<Ring> {
  gaps = ((to - from).length() / dot_spacing).to_int_clamped(0, 200)
  List.filled_by(max(gaps - 3, 0), k => Ring {
    at: from.mix(to, F32(k + 2) / F32(gaps)),
    radius: 0,
    width: 6,
  })
}
