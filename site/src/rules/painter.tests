import shading { vec2 }
import ./mural

fn line(pattern: Pattern, number: Int) -> Stroke {
  x = F32(number * 45)
  Stroke { pattern, from: vec2(x, 400), to: vec2(x + 30, 500), radius: 24 }
}

test "Undo takes back a coat, then a drag, and then the whole of a drag round a bend" {
  var wall = mural.painted(), painter = Painter(false)
  level = Stroke { pattern: :stripes, from: vec2(200, 300), to: vec2(500, 300), radius: 56 }
  painter.paint(edit wall, level, :drag(1))
  painter.paint(
    edit wall,
    Stroke { ..level, from: level.to, to: vec2(700, 500), is_first: false },
    :drag(1),
  )
  striped = copy wall.patches
  painter.paint(
    edit wall,
    Stroke { ..level, pattern: :lichen, from: vec2(500, 100), to: vec2(500, 600) },
    :drag(2),
  )
  crossed = copy wall.patches
  painter.coat(edit wall, :clay)
  expect not painter.has_brushwork

  painter.undo(edit wall)
  expect wall.patches == crossed and painter.has_brushwork
  painter.undo(edit wall)
  expect wall.patches == striped and painter.has_brushwork
  painter.undo(edit wall)
  expect wall.patches == mural.painted().patches and not painter.has_brushwork
  expect not painter.can_undo()
}

test "of 21 drags, only the first can't be taken back" {
  var wall = Bark.bare(), painter = Painter(false), first = Bark.bare()
  first.paint(line(:soot, 0))
  for drag in 0..21 { painter.paint(edit wall, line(:soot, drag), :drag(drag)) }
  for _ in 0..20 { painter.undo(edit wall) }
  expect wall.patches == first.patches and not painter.can_undo()
}

test "a gesture that goes on after something else is taken back in two parts" {
  var wall = Bark.bare(), painter = Painter(false)
  painter.paint(edit wall, line(:soot, 1), :keys(1))
  match each(0..3) {
    0 => painter.coat(edit wall, :clay)
    1 => painter.undo(edit wall)
    else => painter.paint(edit wall, line(:chalk, 2), :drag(1))
  }

  between = copy wall.patches
  painter.paint(edit wall, line(:soot, 3), :keys(1))
  painter.undo(edit wall)
  expect wall.patches == between
}

test "a drag through the forest leaves nothing to take back, until it reaches the trunk" {
  var wall = Bark.bare(), painter = Painter(false)
  painter.paint(edit wall, line(:soot, -3), :drag(1))
  expect not painter.can_undo()
  painter.paint(edit wall, line(:soot, -1), :drag(1))
  expect painter.can_undo()
}
