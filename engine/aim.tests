import ./slope { Observation }

test "it closes in on a target, from a poor guess" {
  // A million / (1 + s) pairs are steeper than s, so 200,000 are steeper than 4.
  var aim = Aim { steepness: each(0.5, 3.0, 20.0), density: each(5e3, 4e4, 1e6), doubt: 0.3 }
  for _ in 0..12 {
    aim.correct(200_000.0 - 1e6 / (1.0 + aim.steepness), noise: 1.0)
  }

  expect (aim.steepness - 4.0).abs() < 1e-3
}

test "its guess is always one that can be tried" (shortfalls: List<Int>) {
  var aim = Aim { steepness: each(least_steepness, 1.0, most_steepness), density: 1.0, doubt: 0.3 }
  for shortfall in shortfalls.first_items(30) {
    aim.correct(F64(shortfall), noise: 1.0)
    expect least_steepness <= aim.steepness <= most_steepness
    expect aim.density > 0.0 and aim.density.is_finite()
  }
}

test "a first guess is near the middle of a parabola's slopes" (seed: Int) {
  // The slope between times a and b is a + b.
  series = Series.new(List.filled_by(100, time => Observation { time, price: time * time }))
  aim = Aim.from_sample(series, :rising, 2475.0, seed) else panic("every pair rises")
  expect 60.0 < aim.steepness < 140.0
  expect Aim.from_sample(series, :falling, 0.0, seed) is none
}

test "a guess at the shallowest slope isn't taken from a level pair" (seed: Int) {
  series = Series.new(List.filled_by(100, time => Observation { time, price: -(time / 10) }))
  aim = Aim.from_sample(series, :falling, F64(series.slope_count), seed) else panic("most fall")
  expect aim.steepness > 0.05
}
