// What it means for a slope to have a rank, for claims to use. Nothing here is compiled.

import ./counting { count_pairs, list_pairs }
import ./slope { Observation, Slope, has_slope, slope_of, straight_down, straight_up }

// The slope of each pair that was observed at different times.
pub spec fn all_slopes(points: [Observation]) -> [Slope] {
  opaque

  list_pairs(points, has_slope, slope_of)
}

pub spec fn count_below(slopes: [Slope], trial: Slope) -> Int {
  slopes.count(slope => slope.lies_below(trial))
}

pub spec fn count_up_to(slopes: [Slope], trial: Slope) -> Int {
  slopes.count(slope => not trial.lies_below(slope))
}

// Sorting the slopes would put one that's equal to `slope` at index `rank`.
pub spec fn has_rank(slopes: [Slope], slope: Slope, rank: Int) -> Bool {
  slope.run > 0 and count_below(slopes, slope) <= rank < count_up_to(slopes, slope)
}

// It's strictly between the two, whichever of those is the lower.
pub spec fn is_between(slope: Slope, one: Slope, other: Slope) -> Bool {
  (one.lies_below(slope) and slope.lies_below(other))
    or (other.lies_below(slope) and slope.lies_below(one))
}

pub spec fn count_between(slopes: [Slope], one: Slope, other: Slope) -> Int {
  slopes.count(slope => is_between(slope, one, other))
}

// The number of times that `slope` is in the list, if it's between the other two.
pub spec fn copies_between(slopes: [Slope], slope: Slope, one: Slope, other: Slope) -> Int {
  if is_between(slope, one, other) { slopes.count_of(slope) } else { 0 }
}

pub spec fn are_finite(slopes: [Slope]) -> Bool {
  every slope in slopes { slope.run > 0 }
}

// The number of pairs whose slope is written just as this one is.
pub spec fn pairs_with(points: [Observation], slope: Slope) -> Int {
  count_pairs(points, (a, b) => has_slope(a, b) and slope_of(a, b) == slope)
}

pub proof fn slopes_are_finite(points: [Observation]) {
  claim are_finite(all_slopes(points)) and all_slopes(points).size == count_pairs(points, has_slope)

  counting.listed(points, has_slope, slope_of, _ => true, has_slope)
  counting.listed(points, has_slope, slope_of, slope => slope.run > 0, has_slope)
  prove all_slopes(points).count(slope => slope.run > 0) == all_slopes(points).size
}

// Pairs can be counted by their slopes in any order of the points.
pub proof fn in_any_order(
  points: [Observation],
  order: [Observation],
  keep: fn(Slope) -> Bool,
  test: fn(Observation, Observation) -> Bool,
) {
  require is_permutation(order, points)
  require every a: Observation {
    every b: Observation { test(a, b) == (has_slope(a, b) and keep(slope_of(a, b))) }
  }

  claim all_slopes(points).count(keep) == count_pairs(order, test)

  counting.listed(points, has_slope, slope_of, keep, test)
  counting.symmetric(order, points, test)
}

pub proof fn copies_in_any_order(points: [Observation], order: [Observation], slope: Slope) {
  require is_permutation(order, points)
  claim all_slopes(points).count_of(slope) == pairs_with(order, slope)

  in_any_order(
    points,
    order,
    other => identical(other, slope),
    (a, b) => has_slope(a, b) and slope_of(a, b) == slope,
  )
}

pub proof fn ranks_between(slopes: [Slope], low: Slope, high: Slope) {
  require are_finite(slopes), low.is_trial(), high.is_trial(), low.lies_below(high)
  claim count_below(slopes, high) == count_up_to(slopes, low) + count_between(slopes, low, high)
  claim count_between(slopes, low, high) == count_between(slopes, high, low)
}

pub proof fn ranks_of_equals(slopes: [Slope], trial: Slope) {
  claim count_up_to(slopes, trial)
    == count_below(slopes, trial)
      + slopes.count(other => not other.lies_below(trial) and not trial.lies_below(other))
}

pub proof fn ranks_of_verticals(slopes: [Slope]) {
  require are_finite(slopes)
  claim count_below(slopes, straight_down) == 0 and count_up_to(slopes, straight_down) == 0
  claim count_below(slopes, straight_up) == slopes.size
  claim count_up_to(slopes, straight_up) == slopes.size
  claim every other in slopes {
    straight_down.lies_below(other) and other.lies_below(straight_up)
  }
}
