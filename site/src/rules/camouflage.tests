expect angle_between(10, 170) == 20
expect angle_between(0, 90) == 90

test "a darker moth of the right pattern stands out by the difference in shade" {
  expect patch_contrast(Look { pattern: :soot, shade: -5 }, Look { pattern: :soot, shade: 2 }) == 11
}

test "a striped moth that lies across the stripes is as plain as the wrong moth" {
  stripes = Look { pattern: :stripes, grain: 30 }
  expect patch_contrast(stripes, stripes) == 4
  expect patch_contrast(Look { pattern: :stripes, grain: 120 }, stripes) == 44
}

test "nothing shows on soot as much as chalk does" {
  soot = Look { pattern: :soot }
  expect Pattern.all.max_by(pattern => patch_contrast(Look { pattern }, soot)) == Pattern.chalk
}

test "contrast is the same either way round" (a: Look, b: Look) {
  expect patch_contrast(a, b) == patch_contrast(b, a)
}

// Each is worked out by hand, as the outline plus the gaps in color, lines and spots, plus
// crossing.
test "color, lines, spots and grain each add to the contrast" {
  expect patch_contrast(Look { pattern: :lichen }, Look { pattern: :bark }) == 4 + 35 + 12 + 16
  expect patch_contrast(Look { pattern: :chalk }, Look { pattern: :soot }) == 4 + 151 + 0 + 8
  expect patch_contrast(Look { pattern: :clay, shade: 10 }, Look { pattern: :bark })
    == 4 + 26 + 12 + 20
  expect patch_contrast(Look { pattern: :bark }, Look { pattern: :stripes, grain: 45 })
    == 4 + 28 + 24 + 0 + 8
}
