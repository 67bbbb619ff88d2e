import shading { vec2 }
import ./bark { Stroke }
import ./camouflage { Pattern }

const sooty = Spot { column: 20, row: 20 }
const striped = Spot { column: 100, row: 100 }
const bare = Spot { column: 200, row: 180 }

fn painted() -> Bark {
  var wall = Bark.bare()
  wall.paint(Stroke { pattern: :soot, from: sooty.center(), to: sooty.center(), radius: 50 })
  wall.paint(Stroke { pattern: :stripes, from: vec2(400, 600), to: vec2(600, 400), radius: 50 })
  wall
}

fn settled(pattern: Pattern, spots: [Spot]) -> Search {
  wall = painted()
  var search = Search(Look { pattern })
  for spot in spots { search.sample(wall, spot) }
  search.settle()
  search
}

test "a moth takes its best sample, whenever it came" {
  expect settled(:soot, [sooty, bare, striped]).perch?.spot == sooty
  expect settled(:soot, [bare, sooty, striped]).perch?.spot == sooty
  expect settled(:soot, [bare, striped, sooty]).perch?.spot == sooty
}

test "a moth makes do when it hasn't sampled the perfect spot" {
  expect settled(:soot, [striped, bare]).perch?.spot == bare
}

test "a moth turns to lie along the stripes" {
  expect settled(:stripes, [bare, striped]).wings.grain == 135
}

test "a moth with no samples can't settle" { expect settled(:soot, []).perch is none }
