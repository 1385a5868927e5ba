// Lemmas on the order of slopes.

part of slope

pub proof fn never_below_both_ways(a: Slope, b: Slope) {
  claim not (a.lies_below(b) and b.lies_below(a))
}

// If one slope is below another, then any third is above the first or below the second.
pub proof fn order_is_total(low: Slope, high: Slope, other: Slope) {
  require low.is_trial(), high.is_trial(), other.is_trial()
  claim not low.lies_below(high) or low.lies_below(other) or other.lies_below(high)

  if low.run > 0 and high.run > 0 and other.run > 0 {
    cross_products_chain(
      high.signed_rise(),
      high.run,
      other.signed_rise(),
      other.run,
      low.signed_rise(),
      low.run,
    )
  } else {
    vertical_is_outside(low, high)
    vertical_is_outside(low, other)
    vertical_is_outside(other, high)
  }
}

pub proof fn vertical_is_outside(a: Slope, b: Slope) {
  require a.is_trial(), b.is_trial()
  claim if a.run == 0 or b.run == 0 {
    a.lies_below(b)
      == ((a == straight_down and b != straight_down) or (b == straight_up and a != straight_up))
  }
}

// If a / b <= c / d <= e / f, then a / b <= e / f.
pub proof fn cross_products_chain(a: Int, b: Int, c: Int, d: Int, e: Int, f: Int) {
  require b > 0, d > 0, f > 0
  claim if a * d <= c * b and c * f <= e * d { a * f <= e * b }

  if a * d <= c * b and c * f <= e * d {
    mul_monotonic(a * d, c * b, f)
    mul_monotonic(c * f, e * d, b)
    scaling_keeps_order(a * f, e * b, d)
  }
}

// Which of two points is the higher under a trial says which side of it their slope is on.
pub proof fn heights_give_side(a: Observation, b: Observation, trial: Slope) {
  spec gap = trial.height_of(b) - trial.height_of(a)
  spec slope = slope_of(a, b)
  claim slope == slope_of(b, a) and (slope.run > 0) == has_slope(a, b)
  claim if a.time < b.time {
    (gap < 0) == slope.lies_below(trial) and (gap > 0) == trial.lies_below(slope)
  }

  claim if a.time > b.time {
    (gap > 0) == slope.lies_below(trial) and (gap < 0) == trial.lies_below(slope)
  }

  claim if a.time == b.time {
    gap.sign() == if trial.run == 0 { 0 } else { (b.price - a.price).sign() }
  }

  claim if trial.run == 0 and trial.is_trial() { (gap == 0) == share_time(a, b) }

  prove gap == (b.price - a.price) * trial.run - (b.time - a.time) * trial.signed_rise()
  prove slope.run == (b.time - a.time).abs()
  prove a.time == b.time
    or slope.signed_rise() == if a.time < b.time { b.price - a.price } else { a.price - b.price }
}
