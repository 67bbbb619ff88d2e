import shading { vec2 }
import ../helpers/walls { soot_beside_chalk }
import ./bark { Stroke }

test "a sketch has each paint where the trunk does, even a dab of the thinnest brush" {
  var wall = soot_beside_chalk()
  wall.paint(Stroke { pattern: :clay, from: vec2(1010, 90), to: vec2(1010, 90), radius: 24 })
  rows = Sketch.of(wall).patterns.chunks(54).map(row => row.list())
  expect rows.size == 50 and rows[49] == List.filled(27, Pattern.soot) + List.filled(27, :chalk)
  expect rows[4][48..53] == [Pattern.chalk, :clay, :clay, :clay, :chalk]
}
