// 1.028 × 4600 m/s × 0.2 m / (2 m)² is 236.44 Hz.
expect Lumber {}.hertz(20, 200) == 236.44

test "twice the length is two octaves down, and twice the thickness is one up" {
  oak = Lumber { wood: :oak }
  expect oak.hertz(10, 100) == 370.08
  expect oak.hertz(10, 200) == 92.52
  expect oak.hertz(20, 100) == 740.16
}

test "soaked wood rings a quarter lower, and dies away sooner" {
  soaked = Lumber { wetness: 100 }
  expect soaked.hertz(20, 200) == 177.33
  expect soaked.resonance() < Lumber {}.resonance() / 2.0
}
