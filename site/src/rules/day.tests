// The claims about dusk and the dark go by this clock.
test "every day has the same hours, however long the page stays open" {
  days_past = each(0, 1, 2, 1_000_000)
  (second, expected, is_light) = each(
    (0.0, Phase.dawn, true),
    (5.9, Phase.dawn, true),
    (6.0, Phase.daytime, true),
    (45.9, Phase.daytime, true),
    (46.0, Phase.dusk, false),
    (59.9, Phase.dusk, false),
    (60.0, Phase.night, false),
    (71.9, Phase.night, false),
  )

  time = F64(days_past) * 72.0 + second
  expect phase(time) == expected and phase(time).is_light() == is_light
  expect number(time) == days_past + 1
}
