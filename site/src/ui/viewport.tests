type Pixels = Int where 1 <= it <= 8000
data Shape { width: Pixels, height: Pixels }
type Step = drag(dx: i16, dy: i16) | zoom_in(x: u8, y: u8) | zoom_out | resize(Shape)

fn opened(shape: Shape) -> Viewport {
  Viewport { width: F64(shape.width), height: F64(shape.height) }
}

fn take_step(edit shown: Viewport, step: Step) {
  (x, y) = (shown.width / 2.0, shown.height / 2.0)
  match step {
    :drag(dx, dy) => shown.zoom = shown.zoom_after(Motion { x, y, dx: F64(dx), dy: F64(dy) })
    :zoom_in(across, down) =>
      shown.zoom = shown.zoom_after(Motion { x: F64(across), y: F64(down), scale: 2.0 })
    :zoom_out => shown.zoom = shown.zoom_after(Motion { x, y, scale: 0.5 })
    :resize(shape) => shown = Viewport { ..opened(shape), zoom: shown.zoom }
  }
}

// The trunk flares by up to 72 at its foot. The hundredth allows for rounding.
fn has_whole_trunk(shown: Viewport) -> Bool {
  (first, last) = (shown.place_at(0.0, 0.0), shown.place_at(shown.width, shown.height))
  first.x <= -72 and last.x >= 1152 and first.y <= 0.01 and last.y >= 999.99
}

test "in any window, and after any moves, both buttons reach the whole trunk" (
  shape: Shape,
  steps: List<Step>,
) {
  var shown = opened(shape)
  for step in steps { take_step(edit shown, step) }
  expect shown.can_zoom_out() or has_whole_trunk(shown)

  show_all = Motion { x: shown.width / 2.0, y: shown.height / 2.0, scale: 0.0 }
  expect has_whole_trunk(Viewport { ..shown, zoom: shown.zoom_after(show_all) })

  for _ in 0..20 { take_step(edit shown, :zoom_out) }
  expect has_whole_trunk(shown) and not shown.can_zoom_out()
}

test "the trunk fills the height at first, can be made six times as large, and is never stretched" {
  var shown = opened(each(Shape { width: 390, height: 617 }, Shape { width: 1600, height: 700 }))
  expect (shown.camera().size.y - 1000).abs() < 0.01

  while shown.can_zoom_in() { take_step(edit shown, :zoom_in(0, 0)) }
  expect (shown.camera().size.y * 6 - 1000).abs() < 0.01

  while shown.can_zoom_out() {
    take_step(edit shown, :zoom_out)
    size = shown.camera().size
    expect (F64(size.x / size.y) - shown.width / shown.height).abs() < 0.0001
  }
}
