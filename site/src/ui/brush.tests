import shading { vec2 }

test "strokes join end to end, and a tremble paints nothing" {
  var brush = Brush { pattern: :stripes, width: :thin, tip: vec2(0, 0) }
  expect brush.pull(vec2(4, 0))?.to == vec2(4, 0)
  expect brush.pull(vec2(6, 5)) is none
  next = brush.pull(vec2(104, 0)) else panic("a long pull paints")
  expect next.from == vec2(4, 0) and next.to == vec2(92, 0) and not next.is_first
}
