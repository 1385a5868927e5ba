// Proofs that the margins cover every rounding to F32. They compare the F32s with the same formulas
// in F64s, whose own error is `height_error`. That bound and `Tilt.blur` are only tested.
//
// The ranges are wider than any series needs: a height is below 2^97, a turn below 2^66, and an
// error at least 2^-47.

part of neighbors

// If the F32s put one point below or above another by more than the margin, then the F64s put it
// there by more than their own error. So a pair that isn't close is certain.
pub proof fn only_clear_pairs_are_settled(
  a: F64,
  a_time: F64,
  b: F64,
  b_time: F64,
  turn: F64,
  swing: F64,
  error: F64,
) {
  require a.abs() <= 1e30,
    b.abs() <= 1e30,
    0.0 <= a_time <= 5e9,
    0.0 <= b_time <= 5e9,
    turn.abs() <= 1e21
  require a_time * turn.abs() <= swing,
    b_time * turn.abs() <= swing,
    0.0 <= swing <= 1e31,
    1e-15 <= error <= 1e30

  spec from = turned(F32(a), F32(a_time), turn)
  spec to = turned(F32(b), F32(b_time), turn)
  spec margin = margin_at(F32(a), F32(doubt_for(error, swing)))
  claim if to < from - margin { (b + b_time * turn) + error < a + a_time * turn }
  claim if to > from + margin { (a + a_time * turn) + error < b + b_time * turn }

  turning_is_accurate(a, a_time, turn, swing)
  turning_is_accurate(b, b_time, turn, swing)
  comparing_is_accurate(from, margin, to)
  if to < from - margin {
    lower_is_clear(
      a.abs(),
      b.abs(),
      a + a_time * turn,
      b + b_time * turn,
      F64(from),
      F64(to),
      swing,
      error,
      F64(margin),
    )
  }

  if to > from + margin {
    higher_is_clear(
      a.abs(),
      b.abs(),
      a + a_time * turn,
      b + b_time * turn,
      F64(from),
      F64(to),
      swing,
      error,
      F64(margin),
    )
  }
}

// `rounded` is what F32s make of `exact`, which is a height of about `size` after it has turned.
spec fn is_accurate(rounded: F64, exact: F64, size: F64, swing: F64) -> Bool {
  0.0 <= size <= 1e30
    and exact.abs() <= 2e31
    and rounded.abs() <= 3e31
    and exact.abs() <= 1.001 * (size + swing) + 1e-17
    and size <= 1.001 * (exact.abs() + swing) + 1e-17
    and (rounded - exact).abs() <= 1.31e-7 * size + 1.91e-7 * swing + 2e-17
}

proof fn turning_rounds(height: F64, time: F64, turn: F64) {
  require height.abs() <= 1e30, 0.0 <= time <= 5e9, turn.abs() <= 1e21

  spec rounded = F64(turned(F32(height), F32(time), turn))
  claim (rounded - (height + time * turn)).abs()
    <= 1.3e-7 * height.abs() + 1.9e-7 * (time * turn.abs()) + 1e-17
}

proof fn turning_is_accurate(height: F64, time: F64, turn: F64, swing: F64) {
  require height.abs() <= 1e30,
    0.0 <= time <= 5e9,
    turn.abs() <= 1e21,
    time * turn.abs() <= swing,
    0.0 <= swing <= 1e31
  claim is_accurate(
    F64(turned(F32(height), F32(time), turn)),
    height + time * turn,
    height.abs(),
    swing,
  )

  turning_rounds(height, time, turn)
  cases height >= 0.0, turn >= 0.0, height + time * turn >= 0.0
}

proof fn comparing_is_accurate(from: F32, margin: F32, to: F32) {
  require from.abs() <= 1e32, 1e-16 <= margin <= 1e32, to.abs() <= 1e32
  claim if to < from - margin {
    F64(to) < F64(from) - 0.9999 * F64(margin) + 6.1e-8 * F64(from).abs()
  }

  claim if to > from + margin {
    F64(to) > F64(from) + 0.9999 * F64(margin) - 6.1e-8 * F64(from).abs()
  }
}

proof fn lower_is_clear(
  a_size: F64,
  b_size: F64,
  a: F64,
  b: F64,
  from: F64,
  to: F64,
  swing: F64,
  error: F64,
  margin: F64,
) {
  require 0.0 <= swing <= 1e31,
    1e-15 <= error <= 1e30,
    is_accurate(from, a, a_size, swing),
    is_accurate(to, b, b_size, swing)
  require 9.5e-7 * (a_size + swing) + 1.249 * error <= margin <= 3e30
  require to < from - 0.9999 * margin + 6.1e-8 * from.abs()
  claim b + error < a

  cases a >= 0.0, b >= 0.0, from >= 0.0, to >= 0.0
}

proof fn higher_is_clear(
  a_size: F64,
  b_size: F64,
  a: F64,
  b: F64,
  from: F64,
  to: F64,
  swing: F64,
  error: F64,
  margin: F64,
) {
  require 0.0 <= swing <= 1e31,
    1e-15 <= error <= 1e30,
    is_accurate(from, a, a_size, swing),
    is_accurate(to, b, b_size, swing)
  require 9.5e-7 * (a_size + swing) + 1.249 * error <= margin <= 3e30
  require to > from + 0.9999 * margin - 6.1e-8 * from.abs()
  claim a + error < b

  cases a >= 0.0, b >= 0.0, from >= 0.0, to >= 0.0
}

// Once the order reaches a point that's above `widen(height)`, every later one is above `height`
// by more than the doubt, though the blur lets it be lower than the one that was reached.
pub proof fn later_points_are_clear(
  height: F32,
  reached: F64,
  doubt: F64,
  blur: F64,
  base_blur: F64,
) {
  require height.abs() <= 1e32, reached.abs() <= 1e30, 1e-15 <= doubt <= 2e30
  require 0.0 <= blur <= max_blur, 0.0 <= base_blur <= 1e30
  claim if F32(reached) > widen(height, slack_for(doubt, base_blur), rounded_blur(blur)) {
    reached - (blur * reached.abs() + base_blur) > F64(height) + doubt
  }

  slack = slack_for(doubt, base_blur)
  if F32(reached) > widen(height, slack, rounded_blur(blur)) {
    widening_outruns_blur(height, F32(reached), slack, blur)
    blur_of_rounded(reached, blur)
    lowest_is_clear(
      F64(height),
      F64(slack),
      doubt,
      base_blur,
      F64(F32(reached)) - (blur + 0.2 * rounding) * F64(F32(reached)).abs(),
      reached,
      blur * reached.abs(),
    )
  }
}

proof fn widening_outruns_blur(height: F32, reached: F32, slack: F32, blur: F64) {
  require height.abs() <= 1e32,
    reached.abs() <= 2e30,
    1e-15 <= slack <= 1e31,
    0.0 <= blur <= max_blur
  require reached > widen(height, slack, rounded_blur(blur))
  claim F64(reached) - (blur + 0.2 * rounding) * F64(reached).abs()
    >= F64(height) + 1e-7 * F64(height).abs() + 1.000001 * F64(slack)

  limit = widen(height, slack, rounded_blur(blur))
  widening_is_accurate(height, slack, blur)
  limit_outruns_blur(F64(height), F64(slack), blur, F64(limit), F64(reached))
}

spec fn is_widened(limit: F64, height: F64, slack: F64, blur: F64) -> Bool {
  limit >= height + slack + (blur + 3.5e-6) * (height.abs() + slack)
    and limit.abs() <= 1.002 * (height.abs() + slack)
}

proof fn widening_is_accurate(height: F32, slack: F32, blur: F64) {
  require height.abs() <= 1e32, 1e-15 <= slack <= 1e31, 0.0 <= blur <= max_blur

  spec limit = widen(height, slack, rounded_blur(blur))
  claim is_widened(F64(limit), F64(height), F64(slack), blur)

  (sum, size) = (height + slack, height.abs() + 2.0 * slack)
  widening_parts_are_accurate(height, slack, blur)
  last_step_is_accurate(sum, size, rounded_blur(blur))
}

proof fn widening_parts_are_accurate(height: F32, slack: F32, blur: F64) {
  require height.abs() <= 1e32, 1e-15 <= slack <= 1e31, 0.0 <= blur <= max_blur

  spec scale = F64(height).abs() + F64(slack)
  spec extra = F64(height.abs() + 2.0 * slack) * F64(rounded_blur(blur))
  claim (F64(height + slack) - (F64(height) + F64(slack))).abs() <= 6.1e-8 * scale
  claim (blur + 3.8e-6) * scale <= extra <= 0.0011 * scale
  claim (height + slack).abs() <= 2e32
    and 0.0 <= height.abs() + 2.0 * slack <= 2e32
    and 0.0 <= rounded_blur(blur) <= 0.001

  cases height >= 0.0, height + slack >= 0.0
}

proof fn last_step_is_accurate(sum: F32, size: F32, blur: F32) {
  require sum.abs() <= 2e32, 0.0 <= size <= 2e32, 0.0 <= blur <= 0.001

  spec extra = F64(size) * F64(blur)
  claim (F64(size.mul_add(blur, sum)) - (extra + F64(sum))).abs()
    <= 6.1e-8 * (extra + F64(sum).abs()) + 1e-30
}

proof fn limit_outruns_blur(height: F64, slack: F64, blur: F64, limit: F64, reached: F64) {
  require height.abs() <= 2e32,
    5e-16 <= slack <= 2e31,
    0.0 <= blur <= max_blur,
    reached.abs() <= 3e30
  require limit.abs() <= 3e32,
    is_widened(limit, height, slack, blur),
    reached >= limit - 1e-9 * limit.abs() - 1e-30
  claim reached - (blur + 0.2 * rounding) * reached.abs()
    >= height + 1e-7 * height.abs() + 1.000001 * slack

  cases height >= 0.0, reached >= 0.0, reached.abs() <= 1.003 * (height.abs() + slack)
}

proof fn blur_of_rounded(reached: F64, blur: F64) {
  require reached.abs() <= 1e30, 0.0 <= blur <= max_blur

  spec rounded = F64(F32(reached))
  claim reached - blur * reached.abs() - 1e-8 * reached.abs() + 1e-30
    >= rounded - (blur + 0.2 * rounding) * rounded.abs()

  cases reached >= 0.0
}

proof fn lowest_is_clear(
  height: F64,
  slack: F64,
  doubt: F64,
  base_blur: F64,
  lowest: F64,
  reached: F64,
  blurred: F64,
) {
  require height.abs() <= 2e32,
    1e-15 <= doubt <= 2e30,
    0.0 <= base_blur <= 1e30,
    0.0 <= slack <= 2e31
  require lowest.abs() <= 3e30, reached.abs() <= 1e30, 0.0 <= blurred <= 1e30
  require slack >= 0.9999999 * (2.0 * doubt + base_blur),
    lowest >= height + 1e-7 * height.abs() + 1.000001 * slack
  require reached - blurred - 1e-8 * reached.abs() + 1e-30 >= lowest
  claim reached - (blurred + base_blur) > height + doubt
}
