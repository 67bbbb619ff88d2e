import shading { vec2 }
import ./bark { Spot }
import ./camouflage { Look }

// Ten lichen moths, resting 50 apart in a line.
fn row_of_moths() -> Colony {
  wall = Bark.bare()
  var colony = Colony()
  for id in 0..10 {
    colony.release(Moth.placed(id, Look { pattern: :lichen }, wall, Spot {
      column: id * 10,
      row: 0,
    }))
  }

  colony
}

test "a fright counts the resting moths within reach, and counts none of them twice" {
  var colony = row_of_moths(), rng = random.new(1)
  expect colony.startle(vec2(100, 0), 60, edit rng) == 3
  expect colony.startle(vec2(150, 0), 60, edit rng) == 1
  expect colony.tally() == Tally { resting: 6, flying: 4, eaten: 0, released: 10 }
  expect colony.moths.filter(moth => not moth.is_resting()).map(moth => moth.id) == [1, 2, 3, 4]
}

test "a moth is eaten once, and never in the air" {
  var colony = row_of_moths(), rng = random.new(1)
  _ = colony.startle(vec2(0, 0), 10, edit rng)
  expect not colony.eat(0)
  expect colony.eat(5)
  expect not colony.eat(5)
  expect colony.find(5) is none and colony.find(6)?.id == 6
  expect colony.eaten == [0, 0, 1, 0, 0, 0]
  expect colony.tally() == Tally { resting: 8, flying: 1, eaten: 1, released: 10 }
}
