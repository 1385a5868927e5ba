import random

// The claims are checked on these calls, which have too many slopes to list at once.
test "the laws hold on a crowded grid" (seed: Int) {
  var rng = random.new(seed)
  points = List.filled_by(70, at => Observation { time: at % 23, price: rng.below(50) })
  (count, _) = pair_counts(points)
  expect slope_at(points, rng.below(count), seed).found is not none
}
