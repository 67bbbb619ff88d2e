// Painted trunks that several files' tests share, and a slow model of how a moth shows on one.
import random { Rng }
import shading { vec2 }
import ../rules/bark { Bark, Spot, Stroke }
import ../rules/camouflage { Look, Pattern, patch_contrast }

pub fn coated(pattern: Pattern) -> Bark {
  var wall = Bark.bare()
  wall.coat(pattern)
  wall
}

// Soot to the left of a straight upright edge, and chalk to the right.
pub fn soot_beside_chalk() -> Bark {
  var wall = coated(:soot)
  wall.paint(Stroke { pattern: :chalk, from: vec2(1080, 0), to: vec2(1080, 1000), radius: 540 })
  wall
}

// 0 is on the last column of soot, and -1 on the first of chalk.
pub fn in_from_edge(columns: Int) -> Spot { Spot { column: 107 - columns, row: 100 } }

expect soot_beside_chalk().look_at(in_from_edge(0)).pattern == :soot
expect soot_beside_chalk().look_at(in_from_edge(-1)).pattern == :chalk

// Twenty thin strokes, which leave edges all over the trunk.
pub fn scribble(edit wall: Bark, edit rng: Rng) {
  for k in 0..20 {
    (from, to) = (Spot.anywhere(edit rng).center(), Spot.anywhere(edit rng).center())
    wall.paint(Stroke { pattern: Pattern.all[k % 6], from, to, radius: 24, fray: 0.4 })
  }
}

// The average contrast against every patch of the trunk that's within two columns and two rows.
pub fn visible_contrast(wings: Look, wall: Bark, middle: Spot) -> Int {
  var contrasts = List<Int>()
  for row in 0..bark.rows {
    if (row - middle.row).abs() > 2 { continue }
    for column in 0..bark.columns {
      if (column - middle.column).abs() > 2 { continue }
      contrasts.push(patch_contrast(wings, wall.look_at(Spot { column, row })))
    }
  }

  contrasts.sum() / contrasts.size
}
