import math { tau }
import random
import ../helpers/walls { scribble, visible_contrast }
import ../helpers/worlds { mid_chalk, plan_of, stranded }
import ../rules/bark { Bark, Stroke }
import ../rules/camouflage { Pattern }
import ../rules/painter { Painter }
import ../rules/trial { Trial }

// Only the spots' own rings are colored.
fn ring_colors(shown: Trail) -> List<Rgb> {
  shown.rings.map(ring => ring.color).filter(color => color != marks.cream)
}

test "a sampled spot's ring is colored by how its whole block would hide the moth" {
  var world = World(1), rng = random.new(1)
  scribble(edit world.bark, edit rng)
  _ = world.tap(bark.size / 2)
  id = world.spotlight?.id else panic("no moth is followed")
  while world.colony.find(id)?.is_resting() == false { world.step(1.0 / 30.0) }

  moth = world.colony.find(id) else panic("eaten in the air")
  colors = moth.search.samples.map(sample => {
    turned = moth.wings().lined_up_with(world.bark.look_at(sample.spot))
    shown = visible_contrast(turned, world.bark, sample.spot)
    good_match.mix(bad_match, smoothstep(6, 50, F32(shown)))
  })

  expect ring_colors(Trail.of(world)) == colors
}

// Notes the sign on each of the followed moth's spots, under the contrast that a slow model gives.
fn note_signs(world: World, edit seen: Map<Int, Sign>) {
  moth = world.colony.find(world.spotlight?.id else return) else return
  shown = Trail.of(world).badges
  for k, sample in moth.search.samples {
    turned = moth.wings().lined_up_with(world.bark.look_at(sample.spot))
    expect (shown[k].at - sample.spot.center()).length() < 31
    expect shown[..k].all(other => (other.at - shown[k].at).length() > 24)
    seen[visible_contrast(turned, world.bark, sample.spot)] = shown[k].sign
  }
}

const borderline: [Int; 4] = [13, 14, 47, 48]

test "contrasts of 13, 14, 47 and 48 get a tick, a dash, a dash and a cross" {
  set_time_limit(120s)
  var world = World(1), rng = random.new(1), seen = Map<Int, Sign>()
  scribble(edit world.bark, edit rng)
  while not borderline.all(contrast => seen.has(contrast)) {
    if world.spotlight is none { _ = world.tap(bark.size / 2) }
    world.step(1.0 / 30.0)
    note_signs(world, edit seen)
  }

  expect borderline.filter_map(contrast => seen.get(contrast)) == [Sign.tick, :dash, :dash, :cross]
}

test "they get the same signs in a trial" {
  set_time_limit(120s)
  var wall = Bark.bare(), rng = random.new(1), seen = Map<Int, Sign>()
  while not borderline.all(contrast => seen.has(contrast)) {
    scribble(edit wall, edit rng)
    pair = rng.sample(Pattern.all, 2)
    var trial = Trial(wall, plan_of((pair[0], 50), (pair[1], 50), rng.between(1, 99)))
    while trial.world.time < 62.0 { trial.step() }
    note_signs(trial.world, edit seen)
  }

  expect borderline.filter_map(contrast => seen.get(contrast)) == [Sign.tick, :dash, :dash, :cross]
}

const red: Rgb = good_match.mix(bad_match, 1)

// The color of each sampled spot's ring, which its badge has too, and its sign.
fn verdicts(world: World) -> List<(Rgb, Sign)> {
  shown = Trail.of(world)
  expect shown.badges.map(badge => badge.color) == ring_colors(shown)
  shown.badges.map(badge => (badge.color, badge.sign))
}

fn followed(world: World) -> Moth {
  world.colony.find(world.spotlight?.id else -1) else panic("no moth is followed")
}

test "soot under a rescued chalk moth turns its tick into a red cross, and Undo turns it back" {
  var world = World(1), painter = Painter(false)
  expect world.pick_up(stranded(world).body.at)
  world.let_go(mid_chalk)
  (moth, on_chalk) = (copy followed(world), verdicts(world))
  expect on_chalk is [(color, :tick)] and color.g > 0.9 and color.r < 0.3

  dab = Stroke { pattern: :soot, from: mid_chalk, to: mid_chalk, radius: 56 }
  painter.paint(edit world.bark, dab, :drag(1))
  expect verdicts(world) == [(red, Sign.cross)] and followed(world) == moth
  painter.undo(edit world.bark)
  expect verdicts(world) == on_chalk
}

fn coat_to_clash(edit world: World) {
  world.bark.coat(if followed(world).wings().pattern == :chalk { :soot } else { :chalk })
}

test "a coat gives a settled moth's own spot a cross, and leaves its other four as it saw them" {
  var world = World(1)
  _ = world.tap(bark.size / 2)
  while not followed(world).is_resting() { world.step(1.0 / 30.0) }

  var expected = verdicts(world)
  moth = copy followed(world)
  own = moth.search.samples.find_where(sample => sample.spot == moth.home) else panic("no perch")
  expect expected.size == 5 and expected[own].1 != :cross
  expected[own] = (red, :cross)
  coat_to_clash(edit world)
  expect verdicts(world) == expected
}

test "a coat changes no sign of a moth that's still searching, until it lands again" {
  var world = World(1)
  _ = world.tap(bark.size / 2)
  while followed(world).search.samples.size < 4 { world.step(1.0 / 30.0) }

  before = verdicts(world)
  coat_to_clash(edit world)
  while followed(world).search.samples.size < 5 {
    expect verdicts(world) == before
    world.step(1.0 / 30.0)
  }

  expect verdicts(world) == before + [(red, Sign.cross)]
}

// A stroke passes near the followed moth, so that it covers some or all of its block.
type Change = stroke(Pattern, turn: u8, aside: u8) | coat(Pattern) | undo
type FewChanges = List<Change> where it.size <= 6

fn make(change: Change, edit painter: Painter, edit wall: Bark, near: Vec2, number: Int) {
  match change {
    :stroke(pattern, turn, aside) => {
      way = direction(F32(turn) / 256 * tau)
      middle = near + way.perpendicular() * F32(aside % 40)
      stroke = Stroke { pattern, from: middle - way * 60, to: middle + way * 60, radius: 24 }
      painter.paint(edit wall, stroke, :drag(number))
    }
    :coat(pattern) => painter.coat(edit wall, pattern)
    :undo => painter.undo(edit wall)
  }
}

// Its wings don't turn to new paint, so stripes that are painted across a striped moth show it up.
fn expect_own_spot_to_follow(pattern: Pattern, changes: [Change]) {
  var world = World(1), painter = Painter(false)
  moth =
    copy (world.colony.moths.first_where(it => it.wings().pattern == pattern) else panic("none"))
  expect world.pick_up(moth.body.at)
  world.let_go(moth.body.at)
  wings = followed(world).wings()
  for number, change in changes {
    make(change, edit painter, edit world.bark, moth.body.at, number)
    shown = visible_contrast(wings, world.bark, moth.home)
    color = good_match.mix(bad_match, smoothstep(6, 50, F32(shown)))
    expect verdicts(world) == [(color, Sign.of(shown))]
  }
}

test "whatever is painted or undone, a resting moth's spot shows what a bird sees" (
  pattern: Pattern,
  changes: FewChanges,
) {
  set_time_limit(120s)
  expect_own_spot_to_follow(pattern, changes)
}

test "so it does for a striped moth, whichever way new stripes run" {
  expect_own_spot_to_follow(:stripes, List.filled_by(8, k => :stroke(:stripes, u8(k * 16), 0)))
}
