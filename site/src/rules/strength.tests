import ./color { all_levels }

test "a level goes to the nearest whole one, and an exact half goes toward the input" {
  expect [49, 50, 51].map(strength => faded(10, 11, strength)) == [10, 10, 11]
  expect [49, 50, 51].map(strength => faded(11, 10, strength)) == [11, 11, 10]
  expect [0, 25, 50, 100].map(strength => faded(0, 255, strength)) == [0, 64, 127, 255]
  expect [0, 25, 50, 100].map(strength => faded(255, 0, strength)) == [255, 191, 128, 0]
}

test "it agrees with trying every level" (input: Level, full: Level, strength: Strength) {
  hundredths = (100 - strength) * input + strength * full
  best =
    all_levels.min_by(level => ((100 * Int(level) - hundredths).abs(), (Int(level) - input).abs()))
  expect faded(input, full, strength) == best
}
