// Painted trunks that several files' tests share.
import shading { vec2 }
import ./bark { Bark, Spot, Stroke }

// Soot to the left of a straight upright edge, and chalk to the right.
pub fn soot_beside_chalk() -> Bark {
  var wall = Bark.bare()
  wall.coat(:soot)
  wall.paint(Stroke { pattern: :chalk, from: vec2(1080, 0), to: vec2(1080, 1000), radius: 540 })
  wall
}

// 0 is on the last column of soot, and -1 on the first of chalk.
pub fn in_from_edge(columns: Int) -> Spot { Spot { column: 107 - columns, row: 100 } }

expect soot_beside_chalk().look_at(in_from_edge(0)).pattern == :soot
expect soot_beside_chalk().look_at(in_from_edge(-1)).pattern == :chalk
