// Lemmas on the order of slopes.

part of slope

// If a / b <= c / d <= e / f, then a / b <= e / f.
pub proof fn cross_products_chain(a: Int, b: Int, c: Int, d: Int, e: Int, f: Int) {
  require b > 0, d > 0, f > 0
  claim if a * d <= c * b and c * f <= e * d { a * f <= e * b }
}

// Which of two points is the higher under a trial says which side of it their slope is on.
pub proof fn heights_give_side(a: Observation, b: Observation, trial: Slope) {
  spec gap = trial.height_of(b) - trial.height_of(a)
  spec slope = slope_of(a, b)
  claim slope == slope_of(b, a) and (slope.run > 0) == has_slope(a, b)
  claim if a.time < b.time {
    (gap < 0) == slope.lies_below(trial) and (gap > 0) == trial.lies_below(slope)
  }

  claim if a.time > b.time {
    (gap > 0) == slope.lies_below(trial) and (gap < 0) == trial.lies_below(slope)
  }

  claim if a.time == b.time {
    gap.sign() == if trial.run == 0 { 0 } else { (b.price - a.price).sign() }
  }

  claim if trial.run == 0 and trial.is_trial() { (gap == 0) == share_time(a, b) }
}
