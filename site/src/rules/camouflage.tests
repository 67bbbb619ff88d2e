expect angle_between(10, 170) == 20
expect angle_between(0, 90) == 90

test "a darker moth of the right pattern stands out by the difference in shade" {
  expect contrast(Look { pattern: :soot, shade: -5 }, Look { pattern: :soot, shade: 2 }) == 11
}

test "a striped moth that lies across the stripes is as plain as the wrong moth" {
  stripes = Look { pattern: :stripes, grain: 30 }
  expect contrast(stripes, stripes) == 4
  expect contrast(Look { pattern: :stripes, grain: 120 }, stripes) == 44
}

test "nothing shows on soot as much as chalk does" {
  soot = Look { pattern: :soot }
  expect Pattern.all.max_by(pattern => contrast(Look { pattern }, soot)) == Pattern.chalk
}

test "contrast is the same either way round" (a: Look, b: Look) {
  expect contrast(a, b) == contrast(b, a)
}
