fn after_eating(patterns: [Pattern]) -> Memory {
  var memory = Memory()
  for pattern in patterns { memory.remember(pattern) }
  memory
}

test "two birds that see the same moths go for different ones" {
  glimpses = [Glimpse { pattern: :soot, contrast: 30 }, Glimpse { pattern: :chalk, contrast: 20 }]
  expect after_eating([:soot]).pick(glimpses) == 0
  expect after_eating([:chalk]).pick(glimpses) == 1
  expect after_eating([]).pick(glimpses) is none
}

test "a glaring moth is seen even by a bird that has never caught one" {
  expect after_eating([:soot]).pick([Glimpse { pattern: :chalk, contrast: 60 }]) == 0
}

test "a catch fades, and is forgotten after four more" {
  expect after_eating([:clay, :soot, :soot, :soot]).familiarity(:clay) == 1
  expect after_eating([:clay, :soot, :soot, :soot, :bark]).catches == [:bark, :soot, :soot, :soot]
}
