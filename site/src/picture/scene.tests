// These call the shaders' functions on the CPU, to check what's too fine to find in a small tab.
import shading { vec2 }
import ../rules/bark { Spot, Stroke }
import ../rules/camouflage { Look }

fn striped_on_a_slant() -> Bark {
  var wall = Bark.bare()
  wall.paint(Stroke { pattern: :stripes, from: vec2(200, 100), to: vec2(600, 400), radius: 60 })
  wall
}

test "stripes are drawn along the stroke that painted them" {
  tiles = trunk.tiles_of(striped_on_a_slant())
  for k in 0..100 {
    on_line = vec2(200, 100) + vec2(0.8, 0.6) * F32(k * 3)
    beside = on_line + vec2(-0.6, 0.8) * 4.5
    expect trunk.color_at(tiles.items(), on_line, 1).r
      > trunk.color_at(tiles.items(), beside, 1).r * 2
  }
}

test "a resting moth is drawn along the stripes, with its tail downward" {
  moth = Moth.placed(0, Look { pattern: :stripes }, striped_on_a_slant(), Spot.near(vec2(400, 250)))
  expect Figure.of(moth).quad().down.normalize_or_zero().dot(vec2(0.8, 0.6)) > 0.999
}
