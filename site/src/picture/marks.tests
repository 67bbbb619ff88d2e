import random
import ../rules/bark
import ../rules/walls { scribble, visible_contrast }

test "a sampled spot's ring is colored by how its whole block would hide the moth" {
  var world = World(1), rng = random.new(1)
  scribble(edit world.bark, edit rng)
  _ = world.tap(bark.size / 2)
  id = world.spotlight?.id else panic("no moth is followed")
  while world.colony.find(id)?.is_resting() == false { world.step(1.0 / 30.0) }

  moth = world.colony.find(id) else panic("eaten in the air")
  colors = moth.search.samples.map(sample => {
    turned = moth.wings().lined_up_with(world.bark.look_at(sample.spot))
    shown = visible_contrast(turned, world.bark, sample.spot)
    good_match.mix(bad_match, smoothstep(6, 50, F32(shown)))
  })

  expect search(world).filter(ring => ring.radius == 17).map(ring => ring.color) == colors
}
