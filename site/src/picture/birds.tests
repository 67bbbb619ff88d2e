import ../rules/world { World }

test "a caught moth appears in the bird's beak, just where it was resting" {
  var world = World(1), last_seen = vec2(0, 0)
  while world.birds[2].caught == 0 {
    if world.birds[2].activity is :pouncing(id, _) and world.colony.find(id) is some(prey) {
      last_seen = prey.body.at
    }

    world.step(1.0 / 60.0)
  }

  held = mouthful(world.birds[2], 0) else panic("the beak is empty")
  expect (held.at - last_seen).length() < 2
  expect world.birds[2].memory.catches == [held.pattern]
}
