import random
import shading { vec2 }
import ../helpers/walls { in_from_edge, scribble, soot_beside_chalk, visible_contrast }
import ./bark { Stroke }
import ./camouflage { Pattern }

const sooty = Spot { column: 20, row: 20 }
const striped = Spot { column: 100, row: 100 }
const bare = Spot { column: 200, row: 180 }

fn painted() -> Bark {
  var wall = Bark.bare()
  wall.paint(Stroke { pattern: :soot, from: sooty.center(), to: sooty.center(), radius: 50 })
  wall.paint(Stroke { pattern: :stripes, from: vec2(400, 600), to: vec2(600, 400), radius: 50 })
  wall
}

fn settled(pattern: Pattern, spots: [Spot]) -> Search {
  wall = painted()
  var search = Search(Look { pattern })
  for spot in spots { search.sample(wall, spot) }
  search.settle()
  search
}

test "a moth takes its best sample, whenever it came" {
  expect settled(:soot, [sooty, bare, striped]).perch?.spot == sooty
  expect settled(:soot, [bare, sooty, striped]).perch?.spot == sooty
  expect settled(:soot, [bare, striped, sooty]).perch?.spot == sooty
}

test "a moth makes do when it hasn't sampled the perfect spot" {
  expect settled(:soot, [striped, bare]).perch?.spot == bare
}

test "a moth turns to lie along the stripes" {
  expect settled(:stripes, [bare, striped]).wings.grain == 135
}

test "a moth with no samples can't settle" { expect settled(:soot, []).perch is none }

test "by the edge of the soot, a moth settles on the spot that's furthest into it" {
  wall = soot_beside_chalk()
  var search = Search(wall.look_at(in_from_edge(0)))
  for columns in [0, 1, 2, -1, -10] { search.sample(wall, in_from_edge(columns)) }
  search.settle()
  expect search.perch?.spot == in_from_edge(2)
}

test "on any painting, a moth judges each spot as a bird would see it there" (seed: Int) {
  var wall = Bark.bare(), rng = random.new(seed)
  scribble(edit wall, edit rng)
  for k in 0..60 {
    wings = Look { pattern: Pattern.all[k % 6] }
    var search = Search(wings)
    for _ in 0..5 { search.sample(wall, Spot.anywhere(edit rng)) }
    search.settle()
    perch = search.perch?.spot else panic("it hasn't settled")
    for sample in search.samples {
      turned = Look { ..wings, grain: wall.look_at(sample.spot).grain }
      shown = visible_contrast(turned, wall, sample.spot)
      expect sample.contrast_with(wings) == shown
      expect visible_contrast(search.wings, wall, perch) <= shown
    }
  }
}
