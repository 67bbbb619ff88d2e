// Birds judge by a Pattern's color, so that has to be the color that a person sees.
test "each pattern's markings average out to the color that the rules give it" {
  pattern = each(Pattern.all)
  var sum = shading.black
  for k in 0..10_000 {
    at = vec2(shading.random(k), shading.random(k + 10_000)) * 1000
    sum += color(pattern, 0, at, stripe_wave(at.x)).to_srgb()
  }

  average = sum * 255 / 10_000
  expect average.r.is_near(F32(pattern.red), 6)
  expect average.g.is_near(F32(pattern.green), 6)
  expect average.b.is_near(F32(pattern.blue), 6)
}
