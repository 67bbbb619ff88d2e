test "frames that come a little early or late still get their steps evenly" {
  (rate, expected) = each((60.0, [1, 1, 1, 1, 1, 1]), (120.0, [0, 1, 0, 1, 0, 1]))
  var stepper = Stepper()
  for k, jitter in [-0.001, 0.002, -0.001, -0.001, 0.002, -0.001] {
    expect stepper.steps_in(1.0 / rate + jitter) == expected[k]
  }
}
