// The rings that are drawn over the trunk, to point things out.
import gpu
import graphics { RenderPass }
import shading { Quad, Rgb, Rgba, Vec2, black, direction, rgb, smoothstep, transparent, vec2 }
import ../rules/bark { Bark }
import ../rules/bird { glimpse }
import ../rules/moth { Moth }
import ../rules/search { Sample }
import ../rules/world { Spotlight, World, tap_radius }
import ./shapes { circle, inside, over, taper }

const cream: Rgb = rgb(1, 0.95, 0.8)
const good_match: Rgb = rgb(0.1, 1, 0.35)
const bad_match: Rgb = rgb(1, 0.08, 0.25)
const dot_spacing: F32 = 14.0
const badge_radius: F32 = 15.0

pub data Ring { at: Vec2, radius: F32, color: Rgb = cream, width: F32 = 3.0, opacity: F32 = 1.0 }

// Each ring has a dark rim, so that it shows on any paint.
pub fn draw(edit pass: RenderPass, rings: List<Ring>, blur: F32) {
  pass.draw_quads(
    gpu.Buffer.of(rings),
    :premultiplied,
    ring => Quad.square(ring.at, ring.radius + ring.width + 4),
    (pixel, ring) => {
      distance = circle(pixel.position_2d(), ring.at, ring.radius).abs() - ring.width / 2
      rim = over(transparent, black, inside(distance - 1.5, blur) * 0.85)
      over(rim, ring.color, inside(distance, blur)) * ring.opacity
    },
  )
}

// A tap's ripple spreads as far as the moths that it counted, and lingers there.
pub fn ripples(world: World) -> List<Ring> {
  tap = world.last_tap else return []
  age = F32(world.time - tap.time)
  [
    Ring {
      at: tap.at,
      radius: tap_radius * smoothstep(-0.1, 0.25, age),
      width: 4,
      opacity: smoothstep(2.5, 1, age),
    },
  ]
}

// Rings the moth in the spotlight, and each spot that it has sampled. The better a spot would hide
// it, the greener that ring is, and the best has a second one.
pub fn search(world: World) -> List<Ring> {
  spotlight = world.spotlight else return []
  moth = world.colony.find(spotlight.id) else return []
  samples = moth.search.samples
  var rings = List<Ring>()
  for k, sample in samples {
    at = sample.spot.center()
    rings.append(dotted_line(at, samples.get(k + 1)?.spot.center() else moth.body.at))
    color = color_of(contrast_at(sample, moth, world.bark))
    rings.push(Ring { at, radius: 17, width: 7, color })
  }

  if moth.search.best() is some(best) {
    rings.push(Ring { at: best.spot.center(), radius: 27, width: 2 })
  }

  rings.push(Ring { at: moth.body.at, radius: 27, width: 5 })
  rings.map(ring => Ring { ..ring, opacity: fading(spotlight, world.time) })
}

// A resting moth doesn't turn to new paint, so its own spot goes by its wings as they lie.
fn contrast_at(sample: Sample, moth: Moth, wall: Bark) -> Int {
  if moth.search.perch?.spot == sample.spot {
    glimpse(moth, wall).contrast
  } else {
    sample.contrast_with(moth.wings())
  }
}

fn color_of(contrast: Int) -> Rgb { good_match.mix(bad_match, smoothstep(6, 50, F32(contrast))) }

fn fading(spotlight: Spotlight, time: F64) -> F32 { smoothstep(0, 1, F32(spotlight.until - time)) }

// The dots stop short of the rings at each end.
fn dotted_line(from: Vec2, to: Vec2) -> List<Ring> {
  gaps = ((to - from).length() / dot_spacing).to_int_clamped(0, 200)
  List.filled_by(max(gaps - 3, 0), k => Ring {
    at: from.mix(to, F32(k + 2) / F32(gaps)),
    radius: 0,
    width: 6,
  })
}

// Tells a good spot from a bad one, for someone who can't tell green from red.
pub type Sign = tick | dash | cross

fn Sign.of(contrast: Int) -> Sign {
  if contrast < 14 { :tick } else if contrast < 48 { :dash } else { :cross }
}

spec fn stands_for(sign: Sign, contrast: Int) -> Bool {
  (sign == :tick) == (contrast <= 13) and (sign == :cross) == (contrast >= 48)
}

// The distance to its outline, from a place that's measured from its middle.
fn Sign.distance(self, at: Vec2) -> F32 {
  match self {
    :tick => min(pen(at, vec2(-7, 1), vec2(-2, 6)), pen(at, vec2(-2, 6), vec2(6, -6)))
    :dash => pen(at, vec2(-7, 0), vec2(7, 0))
    :cross => pen(at.abs(), vec2(0, 0), vec2(5.5, 5.5))
  }
}

fn pen(at: Vec2, from: Vec2, to: Vec2) -> F32 { taper(at, from, to, 2, 2) }

pub data Badge { at: Vec2, sign: Sign, color: Rgb, opacity: F32 }

// A badge sits on the edge of each sampled spot's ring, where it won't hide the moth.
pub fn badges(world: World) -> List<Badge> {
  // The spot that a moth rests on has the sign of the contrast that birds see now. Every other
  // spot has the sign of what the moth saw there.
  claim if world.spotlight is some(lit) and world.colony.find(lit.id) is some(ringed) {
    result.size == ringed.search.samples.size and every k, sample in ringed.search.samples {
      if ringed.search.perch?.spot == sample.spot {
        stands_for(result[k].sign, glimpse(ringed, world.bark).contrast)
      } else {
        stands_for(result[k].sign, sample.contrast_with(ringed.wings()))
      }
    }
  }

  spotlight = world.spotlight else return []
  moth = world.colony.find(spotlight.id) else return []
  var placed = List<Badge>()
  for sample in moth.search.samples {
    contrast = contrast_at(sample, moth, world.bark)
    placed.push(Badge {
      at: room_beside(sample.spot.center(), placed),
      sign: Sign.of(contrast),
      color: color_of(contrast),
      opacity: fading(spotlight, world.time),
    })
  }

  placed
}

// The side toward the trunk's middle is best, as the window's edge won't cut that off. But spots
// can be close together, so a badge moves round its ring until it's clear of the others.
fn room_beside(ring: Vec2, others: [Badge]) -> Vec2 {
  inward = (bark.size / 2 - ring).normalize_or_zero() * 30
  turns: [F32; 6] = [0, 1.05, -1.05, 2.1, -2.1, 3.15]
  places = turns.map(turn => ring + inward.rotate(direction(turn)))
  places.first_where(place => others.all(other => (other.at - place).length() > 24)) else places[0]
}

// The color is premultiplied.
fn Badge.color_at(self, place: Vec2, blur: F32) -> Rgba {
  edge = circle(place, @at, badge_radius)
  disk = over(transparent, black, inside(edge, blur))
  rimmed = over(disk, @color, inside((edge + 2).abs() - 1, blur))
  over(rimmed, cream, inside(@sign.distance(place - @at), blur)) * @opacity
}

pub fn draw_badges(edit pass: RenderPass, shown: List<Badge>, blur: F32) {
  pass.draw_quads(
    gpu.Buffer.of(shown),
    :premultiplied,
    badge => Quad.square(badge.at, badge_radius + 4),
    (pixel, badge) => badge.color_at(pixel.position_2d(), blur),
  )
}
