import ./mural

expect size == vec2(columns * patch_size, rows * patch_size)
expect Spot.near(vec2(-40, 5000)) == Spot { column: 0, row: 199 }
expect Bark.bare().block_at(Spot { column: 0, row: 0 }).looks.size == 9

// A moth is proved to rest at the center of its perch, and a bird to judge the spot near that.
test "every spot is the one that's found under its own center, and has a patch of its own" {
  var spots_before = 0
  for row in 0..rows {
    for column in 0..columns {
      spot = Spot { column, row }
      expect spot.center() == vec2(F32(column * 5) + 2.5, F32(row * 5) + 2.5)
      expect Spot.near(spot.center()) == spot and spot.index() == spots_before
      spots_before += 1
    }
  }
}

fn look_near(bark: Bark, x: F32, y: F32) -> Look { bark.look_at(Spot.near(vec2(x, y))) }

test "a stroke paints as far as the brush reaches, and no farther" {
  var bark = Bark.bare()
  bark.paint(Stroke { pattern: :soot, from: vec2(200, 300), to: vec2(500, 300), radius: 40 })
  for (x, y) in [(165, 300), (350, 335), (350, 262), (535, 300)] {
    expect look_near(bark, F32(x), F32(y)).pattern == :soot
  }

  for (x, y) in [(155, 300), (350, 345), (535, 335), (545, 300)] {
    expect look_near(bark, F32(x), F32(y)).pattern == :bark
  }
}

test "stripes run along the stroke, but other paints keep the tree's grain" {
  var bark = Bark.bare()
  natural = look_near(bark, 400, 200).grain
  expect camouflage.angle_between(natural, 90) < 25

  stroke = Stroke { pattern: :stripes, from: vec2(300, 100), to: vec2(500, 300), radius: 30 }
  bark.paint(stroke)
  expect look_near(bark, 400, 200).grain == 45
  bark.paint(Stroke { ..stroke, pattern: :lichen })
  expect look_near(bark, 400, 200).grain == natural
}

test "a coat covers the whole trunk, and washing brings back the bark as it was" {
  var bark = Bark.bare()
  bark.coat(:stripes)
  expect bark.patches.all(patch => patch.look.pattern == :stripes)
  bark.coat(:bark)
  expect bark.patches == Bark.bare().patches
}

test "a band across a fifth of the trunk is 20 percent of it" {
  var bark = Bark.bare()
  bark.paint(Stroke { pattern: :clay, from: vec2(-500, 500), to: vec2(2000, 500), radius: 100 })
  expect Pattern.all.map(pattern => bark.percent_of(pattern)) == [80, 0, 0, 0, 0, 20]
}

test "a stroke that turns a corner leaves the stripes behind it alone, and each one is counted" {
  var bark = Bark.bare()
  level = Stroke { pattern: :stripes, from: vec2(200, 300), to: vec2(500, 300), radius: 40 }
  bark.paint(level)
  bark.paint(Stroke { ..level, from: level.to, to: vec2(600, 400), is_first: false })
  expect look_near(bark, 480, 300).grain == 0 and look_near(bark, 520, 320).grain == 45
  expect bark.changes == 2
}

test "a saved painting comes back patch for patch, and the largest fits in a browser's storage" {
  var bark = mural.painted()
  if each(false, true) { bark.coat(:stripes) }
  saved = json.encode(bark.painting())
  expect saved.size * 2 < 5_000_000  // A browser may use two bytes for each character.
  expect Bark.wearing(json.decode<Painting>(saved)).patches == bark.patches
}
