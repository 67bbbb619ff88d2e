// The results that the notebook keeps, so that trials can be compared.
import json { Json }
import ./bark { Bark, Spot }
import ./camouflage { Pattern }
import ./outcome { Outcome }

const results_kept = 6

// Six whole paintings wouldn't fit in a tab's storage, so a sketch has one patch in 4 by 4.
const sketch_scale = 4
pub const sketch_columns = bark.columns / sketch_scale
pub const sketch_rows = bark.rows / sketch_scale

pub data Sketch { patterns: List<Pattern> } where patterns.size == sketch_columns * sketch_rows
pub Sketch is Json

pub fn Sketch.of(wall: Bark) -> Sketch {
  patterns = List.filled_by(sketch_columns * sketch_rows, k => {
    column = k % sketch_columns * sketch_scale + sketch_scale / 2
    row = k / sketch_columns * sketch_scale + sketch_scale / 2
    wall.look_at(Spot { column, row }).pattern
  })

  Sketch { patterns }
}

pub data Entry { outcome: Outcome, sketch: Sketch }
pub Entry is Json

// The newest is first.
pub data Journal { entries: List<Entry> = [] } where entries.size <= results_kept
pub Journal is Json

pub fn Journal.add(edit self, take entry: Entry) {
  claim @entries == [entry] + (old @entries)[..min(old @entries.size, 5)]

  @entries.truncate(results_kept - 1)
  @entries.insert(0, entry)
}
