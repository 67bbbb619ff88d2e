import random
import ../helpers/walls { scribble }
import ../helpers/worlds { mid_chalk, stranded }
import ../rules/world { World }

test "it shows just what each bird would notice, through painting, a tap, a rescue and a night" {
  var world = World(1), eyesight = Eyesight(), rng = random.new(1)
  for second in 0..60 {
    if second is 3 | 30 { scribble(edit world.bark, edit rng) }
    if second == 1 {
      expect world.pick_up(stranded(world).body.at)
      world.let_go(mid_chalk)
    }

    if second == 5 { expect world.tap(bark.size / 2) > 0 }

    hunter = world.birds[second % 6]
    for moth in world.colony.moths {
      expect eyesight.makes_out(hunter, moth, world.bark) == hunter.would_notice(moth, world.bark)
    }

    for _ in 0..30 { world.step(1.0 / 30.0) }
  }
}
