test "each sign is drawn pale on black, and has a shape of its own" {
  (sign, pale) = each(
    (Sign.tick, [false, true, false, true, false]),
    (Sign.dash, [true, true, false, false, false]),
    (Sign.cross, [true, false, true, true, true]),
  )
  badge = Badge { at: vec2(100, 100), sign, color: rgb(0.1, 1, 0.35), opacity: 1 }
  places = [vec2(-1, -1), vec2(-7, 0.5), vec2(-5, -5), vec2(5.5, -5.5), vec2(5, 5)]
  expect places.map(place => badge.color_at(badge.at + place, 0.5).r > 0.5) == pale
}
