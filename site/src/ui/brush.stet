// Turns a drag into strokes.
import shading { Vec2 }
import ../rules/bark { Stroke }
import ../rules/camouflage { Pattern }

// The tip trails this far behind the pointer, which keeps a shaky hand's stripes smooth.
const slack: F32 = 12.0
const shortest_stroke: F32 = 5.0

pub table Width | label: Str     | radius: F32 {
  thin          | "Thin brush"   | 24.0
  medium        | "Medium brush" | 56.0
  fat           | "Fat brush"    | 120.0
}

pub data Brush { pattern: Pattern, width: Width, tip: Vec2, has_moved: Bool = false }

pub fn Brush.pull(edit self, pointer: Vec2) -> Stroke? {
  reach = pointer - @tip
  if @has_moved and reach.length() < slack + shortest_stroke { return none }

  to = if @has_moved { pointer - reach.normalize_or_zero() * slack } else { pointer }
  stroke = Stroke {
    pattern: @pattern,
    from: @tip,
    to,
    radius: @width.radius,
    fray: fray_of(@pattern),
    is_first: not @has_moved,
  }

  (@tip, @has_moved) = (to, true)
  stroke
}

table fray_of(pattern: Pattern) -> F32 {
  :stripes or :bark => 0.15
  :lichen           => 0.7
  else              => 0.4
}
