// The young that hatch when only these moths have survived.
fn young_of(survivors: [Look]) -> List<Look> {
  wall = Bark.bare()
  var colony = Colony(), rng = random.new(1)
  for id, wings in survivors {
    colony.release(Moth.placed(id, wings, wall, Spot.anywhere(edit rng)))
  }

  hatch(edit colony, edit rng)
  young = colony.moths[survivors.size..]
  expect young.all(moth => not moth.is_resting() and moth.body.at.y > bark.size.y)
  young.map(moth => moth.wings())
}

// One in 16 draws from all six patterns, which makes about 25 of each and 125 unlike their parent.
test "a few of the young have a pattern at random, so each lost pattern comes back" {
  survivor = each(Pattern.all)
  young = young_of([Look { pattern: survivor }])
  expect 95 <= young.count(wings => wings.pattern != survivor) <= 155
  for lost in Pattern.all.filter(pattern => pattern != survivor) {
    expect 10 <= young.count(wings => wings.pattern == lost) <= 40
  }
}

test "each survivor has about as many young as any other" {
  young = young_of([Pattern.clay, :soot, :soot, :chalk].map(pattern => Look { pattern }))
  expect 500 <= young.count(wings => wings.pattern == :clay) <= 670
  expect 500 <= young.count(wings => wings.pattern == :chalk) <= 670
  expect 1050 <= young.count(wings => wings.pattern == :soot) <= 1250
}

test "the young are a little lighter or darker than their parent" {
  shades = young_of([Look { pattern: :soot, shade: 3 }]).map(wings => wings.shade)
  expect shades.min() == -4 and shades.max() == 10
}

test "a colony that has been eaten to the last moth begins again, mostly as bark moths" {
  young = young_of([])
  expect young.size == 2400 and young.count(wings => wings.pattern == :bark) > 2200
}

test "the first moths are all at rest, and most wear the paint that they're put on" {
  var wall = Bark.bare(), rng = random.new(1)
  wall.coat(:lichen)
  colony = found_colony(wall, edit rng)
  expect colony.tally().resting == 2400
  expect 2200 < colony.census()[Int(Pattern.lichen)] < 2400
}
