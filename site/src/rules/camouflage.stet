// How much a moth stands out from the bark beneath it. Moths and birds both go by this one measure.
import json { Json }

// Wings and bark wear the same patterns. The color is a pattern's average on the screen, in sRGB,
// and `lines` and `spots` say how strongly it's marked with each.
pub table Pattern | label: Str | red: u8 | green: u8 | blue: u8 | lines: u8 | spots: u8 {
  bark            | "Bark"     | 132     | 100       | 74       | 16        | 0
  stripes         | "Stripes"  | 176     | 136       | 70       | 40        | 0
  lichen          | "Lichen"   | 134     | 166       | 112      | 4         | 16
  soot            | "Soot"     | 54      | 53        | 62       | 6         | 2
  chalk           | "Chalk"    | 214     | 210       | 198      | 6         | 10
  clay            | "Clay"     | 192     | 96        | 66       | 4         | 20
}

pub Pattern is Json

pub const max_shade = 12

// Even a perfect match has an edge and a thin shadow.
pub const outline = 4

// How much lighter or darker something is than the rest of its pattern.
pub type Shade = Int where -max_shade <= it <= max_shade

// The direction of a line, in degrees clockwise from level. Upright is 90.
pub type Slant = Int where 0 <= it < 180

// All that can be seen of a pair of wings, or of a patch of bark.
pub data Look { pattern: Pattern, shade: Shade = 0, grain: Slant = 90 }

// The bark that a moth is seen against. `looks` has all of its patches, and `middle` is the one
// under the moth's middle.
pub data Block { middle: Look, looks: List<Look> } where looks.size >= 1

pub fn angle_between(a: Slant, b: Slant) -> Int {
  claim 0 <= result <= 90
  claim (result == 0) == (a == b)

  min((a - b).abs(), 180 - (a - b).abs())
}

fn gap(a: Int, b: Int) -> Int { (a - b).abs() }

fn color_gap(a: Look, b: Look) -> Int {
  red = gap(a.shade + a.pattern.red, b.shade + b.pattern.red)
  green = gap(a.shade + a.pattern.green, b.shade + b.pattern.green)
  blue = gap(a.shade + a.pattern.blue, b.shade + b.pattern.blue)
  (red + green + blue) / 3
}

fn marking_gap(a: Pattern, b: Pattern) -> Int { gap(a.lines, b.lines) + gap(a.spots, b.spots) }

// Lines that cross catch the eye, but only as much as the fainter of them shows.
fn crossing(a: Look, b: Look) -> Int {
  angle_between(a.grain, b.grain) * min(a.pattern.lines, b.pattern.lines) / 90
}

pub fn patch_contrast(wings: Look, bark: Look) -> Int {
  claim result >= outline
  claim if wings == bark { result == outline }

  outline
    + color_gap(wings, bark)
    + marking_gap(wings.pattern, bark.pattern)
    + crossing(wings, bark)
}

// The average over the whole block, rounded down.
pub fn contrast(wings: Look, block: Block) -> Int {
  claim result >= outline
  claim if block.looks.all(look => look == wings) { result == outline }

  block.looks.sum(look => patch_contrast(wings, look)) / block.looks.size
}

pub fn Look.lined_up_with(self, bark: Look) -> Look { Look { ..self, grain: bark.grain } }

// These three hold patch by patch, since a block can mix patterns and grains.
pub proof fn lining_up_never_hurts(wings: Look, bark: Look) {
  claim patch_contrast(wings.lined_up_with(bark), bark) <= patch_contrast(wings, bark)
}

// This holds whatever the shades are.
pub proof fn own_pattern_hides_best(wings: Look, own: Look, other: Look) {
  claim if own.pattern == wings.pattern and other.pattern != wings.pattern {
    patch_contrast(wings.lined_up_with(own), own)
      < patch_contrast(wings.lined_up_with(other), other)
  }
}

// A bird that has just caught a striped moth notices a contrast of 14.
pub proof fn crossed_stripes_show(wings: Look, bark: Look) {
  claim if wings.pattern == :stripes and angle_between(wings.grain, bark.grain) >= 23 {
    patch_contrast(wings, bark) >= 14
  }
}
