test "the aim stops at the edges of the canvas" {
  (way, edge) = each(
    (Way.up, Aim { y: 0.0 }),
    (Way.left, Aim { x: 0.0 }),
    (Way.down, Aim { y: 1.0 }),
    (Way.right, Aim { x: 1.0 }),
  )
  var aim = Aim {}
  for _ in 0..60 {
    aim = aim.moved(way, Viewport { width: 800.0, height: 400.0 })
  }

  expect aim == edge
}
