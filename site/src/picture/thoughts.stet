// The bubble over a hunting bird, which shows its mental picture.
import gpu
import graphics { RenderPass }
import shading { Quad, Rgba, Vec2, rgb, transparent, vec2, white }
import ../rules/bird { Bird }
import ../rules/camouflage { Look }
import ./birds { Pose }
import ./moths { Figure }
import ./shapes { circle, inside, over }

// The moth grows as the bird catches more of the same.
data Thought { moth: Figure, facing: F32 }

fn Thought.of(bird: Bird, time: F32) -> Thought? {
  if bird.activity is :roosting | :going_home { return none }

  pattern = try bird.memory.catches.first()
  sureness = F32(bird.memory.familiarity(pattern)) / 15
  moth = Figure.still(Look { pattern }, Pose.of(bird, time).at - vec2(0, 68), vec2(0, -1))
  Thought { moth: Figure { ..moth, size: 10 + sureness * 11 }, facing: bird.facing }
}

fn Thought.quad(self) -> Quad { Quad.square(@moth.at, 42) }

// The color is premultiplied.
fn Thought.color_at(self, place: Vec2, blur: F32) -> Rgba {
  at = (place - @moth.at) * vec2(@facing, 1)
  bubbles = min(at.length() - 23, min(circle(at, vec2(12, 27), 4.5), circle(at, vec2(17, 35), 2.5)))
  edge = over(transparent, rgb(0.03, 0.02, 0.02), inside(bubbles - 1, blur) * 0.7)
  paper = over(edge, rgb(0.62, 0.84, 1), inside(bubbles, blur))
  moth = @moth.color_at(at / (@moth.quad().down.length() * 2) + 0.5, white, blur)
  paper * (1 - moth.a) + moth
}

pub fn draw(edit pass: RenderPass, flock: [Bird], time: F32, blur: F32) {
  pass.draw_quads(
    gpu.Buffer.of(flock.filter_map(bird => Thought.of(bird, time))),
    :premultiplied,
    thought => thought.quad(),
    (pixel, thought) => thought.color_at(pixel.position_2d(), blur),
  )
}
