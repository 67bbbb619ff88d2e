// The trunk's own colors, before any light falls on them.
import gpu
import shading { Rgba, Vec2, exp, floor, mix, noise, sin, smoothstep, transparent, vec2 }
import ../rules/bark { Bark, Spot }
import ../rules/camouflage { Pattern }
import ../rules/grain
import ./markings
import ./shapes { clouds, inside }

// A Patch, as the GPU needs it. `across` is a step of one unit across its grain.
pub data Tile { pattern: Pattern, shade: F32, across: Vec2, stripe_offset: F32 }

const steps_across: List<Vec2> = List.filled_by(180, slant => grain.along(slant).perpendicular())

pub fn tiles_of(wall: Bark) -> gpu.Buffer<Tile> {
  gpu.Buffer.of(wall.patches.map(patch => Tile {
    pattern: patch.look.pattern,
    shade: F32(patch.look.shade),
    across: steps_across[patch.look.grain],
    stripe_offset: patch.stripe_offset,
  }))
}

pub fn color_at(tiles: [Tile], at: Vec2, blur: F32) -> Rgba {
  coverage = inside(max(distance_to_edge(at), distance_to_end(at)), blur)
  if coverage == 0 { return transparent }

  paint = paint_at(tiles, at)
  on_grain = vec2(grain.across(at), at.y)
  color = markings.color(paint.pattern, paint.shade, on_grain, paint.wave)

  // Paint half fills the furrows.
  depth: F32 = if paint.pattern == :bark { 1 } else { 0.5 }
  rim = mix(0.4, 1, smoothstep(0, -36, distance_to_edge(at)))
  (color * rim * mix(1, relief(on_grain) * knot_shade(at), depth)).opaque() * coverage
}

// The trunk is a little wider than the wall that moths use, and flares toward its foot.
fn distance_to_edge(at: Vec2) -> F32 {
  flare = exp(min((at.y - bark.size.y) / 110, 1)) * 46
  bulge = noise(at * 0.006) * 14 + noise(at * 0.05) * 4 + flare
  (at.x - bark.size.x / 2).abs() - bark.size.x / 2 - 8 - bulge
}

// Just past the wall's top and foot, the trunk goes into the leaves. Only a tall window shows that.
fn distance_to_end(at: Vec2) -> F32 {
  (at.y - bark.size.y / 2).abs() - bark.size.y / 2 - 20 - clouds(at * 0.015) * 90
}

// This is 1 over the trunk, and 0 over the open air around it, where no shadow can fall.
pub fn solidity(at: Vec2) -> F32 {
  outside = (at - bark.size / 2).abs() - bark.size / 2
  smoothstep(20, 5, max(outside.x, outside.y))
}

data Paint { pattern: Pattern, shade: F32, wave: F32 }

// Blends the four nearest tiles. Patterns don't mix, so the one with the most weight wins, and the
// weights are ruffled to hide the grid.
fn paint_at(tiles: [Tile], at: Vec2) -> Paint {
  ruffle = vec2(noise(at.rotate(vec2(0.2, 0.15))), noise(at.rotate(vec2(0.15, -0.2)))) - 0.5
  place = at / bark.patch_size - 0.5 + ruffle * 1.3
  var votes = [F32(0); 6], paint = Paint { pattern: :bark, shade: 0, wave: 0 }
  for k in 0..4 {
    corner = place.map(floor) + vec2(F32(k % 2), F32(k / 2))
    spot = Spot.near((corner + 0.5) * bark.patch_size)
    tile = tiles[spot.index()]
    weight = (1 - (place.x - corner.x).abs()) * (1 - (place.y - corner.y).abs())
    from_center = at - spot.center()
    paint.shade += tile.shade * weight
    paint.wave += markings.stripe_wave(tile.stripe_offset + from_center.dot(tile.across)) * weight
    votes[Int(tile.pattern)] += weight
    if votes[Int(tile.pattern)] > votes[Int(paint.pattern)] { paint.pattern = tile.pattern }
  }

  paint
}

// How much brighter or darker the plates and furrows make the bark.
fn relief(on_grain: Vec2) -> F32 {
  here = height(on_grain)
  max(mix(0.3, 1.16, here) + (here - height(on_grain - vec2(1.5, 1))) * 0.9, 0.1)
}

fn height(on_grain: Vec2) -> F32 {
  at = on_grain + vec2(noise(on_grain * 0.06) * 7 + noise(on_grain * 0.25) * 2, 0)
  furrow = (noise(vec2(at.x + at.y * 0.08, at.y) * vec2(0.034, 0.005)) - 0.5).abs()
  crack = (noise(vec2(at.x - at.y * 0.1, at.y) * vec2(0.06, 0.013) + 40.0) - 0.5).abs()
  smoothstep(-0.02, 0.13, furrow) * mix(0.55, 1, smoothstep(0, 0.09, crack))
}

fn knot_shade(at: Vec2) -> F32 {
  var distance: F32 = 1000
  for k in 0..3 {
    distance = min(distance, ((at - grain.knots[k]) * vec2(1, 0.6)).length())
  }

  rings = sin(distance * 0.8 + noise(at * 0.06) * 5) * 0.35 * smoothstep(40, 20, distance)
  mix(0.35, 1, smoothstep(2, 30, distance)) * (1 + rings)
}
