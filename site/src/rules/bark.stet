// The wall of bark, as a grid of small patches that can be painted. Places on it are measured from
// its top left corner, in units of which a moth's wings span about twenty.
import json { Json }
import random { Rng }
import shading { Vec2, noise, saturate, vec2 }
import ./camouflage { Block, Look, Pattern, Slant, max_shade }
import ./grain

pub const columns = 216
pub const rows = 200
pub const patch_size = 5
pub const size: Vec2 = vec2(1080, 1000)

// A moth's block reaches this many patches each way from its middle.
const block_reach = 2

pub type Column = Int where 0 <= it < columns
pub type Row = Int where 0 <= it < rows
pub data Spot { column: Column, row: Row }

// The spot under a place, or the nearest one if the place is off the trunk.
pub fn Spot.near(at: Vec2) -> Spot {
  Spot {
    column: (at.x / patch_size).to_int_clamped(0, columns - 1),
    row: (at.y / patch_size).to_int_clamped(0, rows - 1),
  }
}

pub fn is_on_trunk(at: Vec2) -> Bool { 0 <= at.x <= size.x and 0 <= at.y <= size.y }

pub fn Spot.anywhere(edit rng: Rng) -> Spot {
  Spot { column: rng.below(columns), row: rng.below(rows) }
}

pub fn Spot.center(self) -> Vec2 { (vec2(F32(@column), F32(@row)) + 0.5) * patch_size }

pub fn Spot.index(self) -> Int { @row * columns + @column }

pub spec fn is_in_block(spot: Spot, middle: Spot) -> Bool {
  (spot.column - middle.column).abs() <= 2 and (spot.row - middle.row).abs() <= 2
}

// The 5 by 5 spots that are centered on this one, less any that are off the trunk.
fn Spot.block(self) -> List<Spot> {
  claim every spot: Spot { result.has(spot) == is_in_block(spot, self) }
  claim every later in 0..result.size {
    every earlier in 0..later { result[earlier] != result[later] }
  }

  var spots = List<Spot>()
  for row in max(@row - block_reach, 0)..=min(@row + block_reach, rows - 1) {
    for column in max(@column - block_reach, 0)..=min(@column + block_reach, columns - 1) {
      invariant every spot: Spot {
        spots.has(spot) == (is_in_block(spot, self) and (spot.row, spot.column) < (row, column))
      }

      spots.push(Spot { column, row })
    }
  }

  spots
}

// `stripe_offset` is how far the patch lay from the middle of the brush that striped it. It lets
// the stripes of neighboring patches join up.
pub data Patch { look: Look, stripe_offset: F32 = 0.0 }

// One straight pull of a round brush. Painting with :bark washes the paint off. `fray` is the
// share of the radius by which the edge may wander, in or out.
pub data Stroke {
  pattern: Pattern,
  from: Vec2,
  to: Vec2,
  radius: F32,
  fray: F32 = 0.0,
  is_first: Bool = true,
}

// A stroke that carries on from another leaves what's behind it alone, so stripes can curve.
fn Stroke.covers(self, at: Vec2) -> Bool {
  pull = @to - @from
  progress = (at - @from).dot(pull) / max(pull.length_squared(), 0.001)
  distance = (at - @from.mix(@to, saturate(progress))).length()
  wander = noise(at * vec2(0.022, 0.012)) * 1.2 + noise(at * vec2(0.09, 0.035)) * 0.8 - 1
  (@is_first or progress >= 0) and distance <= @radius * (1 + @fray * wander)
}

fn Stroke.spots(self) -> List<Spot> {
  reach = @radius * (1 + @fray)
  first = Spot.near(@from.min(@to) - reach)
  last = Spot.near(@from.max(@to) + reach)
  var covered = List<Spot>()
  for row in first.row..=last.row {
    for column in first.column..=last.column {
      spot = Spot { column, row }
      if @covers(spot.center()) { covered.push(spot) }
    }
  }

  covered
}

pub fn Stroke.touches_trunk(self) -> Bool { not @spots().is_empty() }

// Stripes run the way that the brush moved. Other paints let the tree's own grain show through.
fn Stroke.patch_at(self, at: Vec2) -> Patch {
  look = natural_look(@pattern, at)
  if @pattern != :stripes { return Patch { look } }

  slant = grain.slant_of(@to - @from)
  Patch {
    look: Look { ..look, grain: slant },
    stripe_offset: (at - @from).dot(grain.along(slant).perpendicular()),
  }
}

fn natural_look(pattern: Pattern, at: Vec2) -> Look {
  mottle = noise(at * vec2(0.012, 0.006) + 31.0) + noise(at * vec2(0.07, 0.035)) * 1.4 - 1.2
  shade = (mottle * max_shade).round().to_int_clamped(-max_shade, max_shade)
  Look { pattern, shade, grain: grain.slant_at(at) }
}

// `changes` counts strokes, coats and Undos, so that a copy can tell when it's out of date.
pub type Bark { pub readonly patches: List<Patch>, pub readonly changes: Int = 0 }
  where patches.size == columns * rows

pub fn Bark.bare() -> Bark {
  patches = List.filled_by(columns * rows, k => {
    spot = Spot { column: k % columns, row: k / columns }
    Patch { look: natural_look(:bark, spot.center()) }
  })

  Bark { patches }
}

pub fn Bark.look_at(self, spot: Spot) -> Look { @patches[spot.index()].look }

pub fn Bark.block_at(self, middle: Spot) -> Block {
  claim every spot: Spot {
    if is_in_block(spot, middle) { result.looks.has(@look_at(spot)) }
  }

  Block { middle: @look_at(middle), looks: middle.block().map(spot => @look_at(spot)) }
}

pub proof fn no_paint_beyond_a_block_counts(one: Bark, other: Bark, middle: Spot) {
  claim if every spot: Spot {
    if is_in_block(spot, middle) { one.look_at(spot) == other.look_at(spot) }
  } {
    one.block_at(middle) == other.block_at(middle)
  }
}

pub fn Bark.paint(edit self, stroke: Stroke) {
  for spot in stroke.spots() { @patches[spot.index()] = stroke.patch_at(spot.center()) }
  @changes += 1
}

// Paints the whole trunk at once.
pub fn Bark.coat(edit self, pattern: Pattern) {
  @paint(Stroke { pattern, from: vec2(size.x, 0), to: vec2(0, size.y), radius: size.x })
}

// Going back is a change too, so the count goes on up.
pub fn Bark.restore(edit self, take earlier: Bark) {
  claim identical(@patches, earlier.patches) and @changes > old @changes

  @patches = earlier.patches
  @changes += 1
}

// The share of the trunk that wears a pattern, to the nearest percent.
pub fn Bark.percent_of(self, pattern: Pattern) -> Int {
  (@patches.count(patch => patch.look.pattern == pattern) * 100 + @patches.size / 2) / @patches.size
}

// All that paint can change about each patch, in a form that's small enough to save.
pub data Painting { patterns: List<Pattern>, grains: List<Slant>, stripe_offsets: List<F32> }
  where patterns.size == grains.size == stripe_offsets.size == columns * rows

pub Painting is Json

pub fn Bark.painting(self) -> Painting {
  Painting {
    patterns: @patches.map(patch => patch.look.pattern),
    grains: @patches.map(patch => patch.look.grain),
    stripe_offsets: @patches.map(patch => patch.stripe_offset),
  }
}

pub fn Bark.wearing(painting: Painting) -> Bark {
  var wall = Bark.bare()
  for k, edit patch in wall.patches {
    patch.look.pattern = painting.patterns[k]
    patch.look.grain = painting.grains[k]
    patch.stripe_offset = painting.stripe_offsets[k]
  }

  wall
}
