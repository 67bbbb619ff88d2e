import random
import ../rules/bark
import ../rules/walls { scribble, visible_contrast }

test "a sampled spot's ring is colored by how its whole block would hide the moth" {
  var world = World(1), rng = random.new(1)
  scribble(edit world.bark, edit rng)
  _ = world.tap(bark.size / 2)
  id = world.spotlight?.id else panic("no moth is followed")
  while world.colony.find(id)?.is_resting() == false { world.step(1.0 / 30.0) }

  moth = world.colony.find(id) else panic("eaten in the air")
  colors = moth.search.samples.map(sample => {
    turned = moth.wings().lined_up_with(world.bark.look_at(sample.spot))
    shown = visible_contrast(turned, world.bark, sample.spot)
    good_match.mix(bad_match, smoothstep(6, 50, F32(shown)))
  })

  expect search(world).filter(ring => ring.radius == 17).map(ring => ring.color) == colors
}

// Follows one moth after another, until it has seen the badge for each contrast that's wanted.
fn signs_seen(edit world: World, wanted: [Int]) -> List<Sign?> {
  var seen = Map<Int, Sign>()
  for _ in 0..40_000 {
    if wanted.all(contrast => seen.has(contrast)) { break }

    if world.spotlight is none { _ = world.tap(bark.size / 2) }
    world.step(1.0 / 30.0)
    moth = world.colony.find(world.spotlight?.id else continue) else continue
    shown = badges(world)
    for k, badge in shown {
      expect shown[..k].all(other => (other.at - badge.at).length() > 24)
      spot = moth.search.samples[k].spot
      turned = moth.wings().lined_up_with(world.bark.look_at(spot))
      expect (badge.at - spot.center()).length() < 31
      seen[visible_contrast(turned, world.bark, spot)] = badge.sign
    }
  }

  wanted.map(contrast => seen.get(contrast))
}

test "contrasts of 13, 14, 47 and 48 get a tick, a dash, a dash and a cross" {
  set_time_limit(120s)
  var world = World(1), rng = random.new(1)
  scribble(edit world.bark, edit rng)
  expect signs_seen(edit world, [13, 14, 47, 48]) == [Sign.tick, :dash, :dash, :cross]
}

test "each sign is drawn pale on black, and has a shape of its own" {
  (sign, pale) = each(
    (Sign.tick, [false, true, false, true, false]),
    (Sign.dash, [true, true, false, false, false]),
    (Sign.cross, [true, false, true, true, true]),
  )
  badge = Badge { at: vec2(100, 100), sign, color: good_match, opacity: 1 }
  places = [vec2(-1, -1), vec2(-7, 0.5), vec2(-5, -5), vec2(5.5, -5.5), vec2(5, 5)]
  expect places.map(place => badge.color_at(badge.at + place, 0.5).r > 0.5) == pale
}
