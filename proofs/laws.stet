// Ties the laws' counts, which take each observation with each, to the engine's.

part of laws

spec fn is_earlier(a: Observation, b: Observation) -> Bool { a.time < b.time }

proof fn slopes_are_counted(quotes: [Observation], points: [Observation]) {
  require is_permutation(quotes, points)
  claim count_pairs(quotes, has_slope) == slope_count(points)

  prove count_across(points, points, is_earlier)
      == points.sum(a => points.count(b => a.time < b.time)) by {
    counting.by_columns(points, points, is_earlier)
  }

  prove count_across(points, points, is_earlier) == count_pairs(points, has_slope) by {
    counting.both_ways(points, is_earlier)
    counting.shared_out(points, has_slope, is_earlier, (a, b) => is_earlier(b, a))
  }

  counting.symmetric(quotes, points, has_slope)
}

proof fn the_rest_share_a_time(quotes: [Observation], points: [Observation]) {
  require is_permutation(quotes, points)
  claim points.size * (points.size - 1) - 2 * count_pairs(quotes, has_slope)
    == points.sum(a => points.count(b => a.time == b.time)) - points.size

  prove count_across(points, points, share_time)
      == points.sum(a => points.count(b => a.time == b.time)) by {
    counting.by_columns(points, points, share_time)
  }

  prove count_across(points, points, share_time)
      == 2 * count_pairs(points, share_time) + points.size by {
    counting.twice(points, share_time)
    prove points.count(a => share_time(a, a)) == points.size
  }

  counting.symmetric(quotes, points, has_slope)
  counting.all_pass_one(points, has_slope, share_time)
}

spec fn is_below(a: Observation, b: Observation, rise: Int, run: Int) -> Bool {
  a.time < b.time and (b.price - a.price) * run < rise * (b.time - a.time)
}

spec fn is_up_to(a: Observation, b: Observation, rise: Int, run: Int) -> Bool {
  a.time < b.time and (b.price - a.price) * run <= rise * (b.time - a.time)
}

proof fn below_is_pairs(points: [Observation], rise: Int, run: Int) {
  claim slopes_below(points, rise, run)
    == count_pairs(points, (a, b) => is_below(a, b, rise, run) or is_below(b, a, rise, run))

  prove count_across(points, points, (a, b) => is_below(a, b, rise, run))
      == slopes_below(points, rise, run) by {
    counting.by_columns(points, points, (a, b) => is_below(a, b, rise, run))
  }

  counting.one_way(
    points,
    (a, b) => is_below(a, b, rise, run),
    (a, b) => is_below(a, b, rise, run) or is_below(b, a, rise, run),
  )
}

proof fn up_to_is_pairs(points: [Observation], rise: Int, run: Int) {
  claim slopes_up_to(points, rise, run)
    == count_pairs(points, (a, b) => is_up_to(a, b, rise, run) or is_up_to(b, a, rise, run))

  prove count_across(points, points, (a, b) => is_up_to(a, b, rise, run))
      == slopes_up_to(points, rise, run) by {
    counting.by_columns(points, points, (a, b) => is_up_to(a, b, rise, run))
  }

  counting.one_way(
    points,
    (a, b) => is_up_to(a, b, rise, run),
    (a, b) => is_up_to(a, b, rise, run) or is_up_to(b, a, rise, run),
  )
}

spec fn is_same_value(slope: Slope, rise: Int, run: Int) -> Bool {
  run > 0 and slope.run > 0 and rise * slope.run == slope.signed_rise() * run
}

proof fn counts_agree(
  quotes: [Observation],
  points: [Observation],
  slope: Slope,
  rise: Int,
  run: Int,
) {
  require is_permutation(points, quotes), is_same_value(slope, rise, run)
  claim count_below(all_slopes(quotes), slope) == slopes_below(points, rise, run)
  claim count_up_to(all_slopes(quotes), slope) == slopes_up_to(points, rise, run)

  below_is_pairs(points, rise, run)
  up_to_is_pairs(points, rise, run)
  ranks.in_any_order(
    quotes,
    points,
    other => other.lies_below(slope),
    (a, b) => is_below(a, b, rise, run) or is_below(b, a, rise, run),
  )
  ranks.in_any_order(
    quotes,
    points,
    other => not slope.lies_below(other),
    (a, b) => is_up_to(a, b, rise, run) or is_up_to(b, a, rise, run),
  )
}

proof fn rank_is_the_callers(slopes: Slopes, points: [Observation], found: Fraction, rank: Int) {
  require is_permutation(slopes.observations(), points)
  claim not slopes.is_at_rank(found, rank) or is_at_rank(points, found, rank)

  prove every slope: Slope {
    not (has_rank(all_slopes(slopes.observations()), slope, rank)
        and fraction.is_value_of(found, slope))
      or is_at_rank(points, found, rank)
  } by {
    counts_agree(slopes.observations(), points, slope, found.rise(), found.run())
  }
}

proof fn median_is_the_callers(slopes: Slopes, points: [Observation], median: Fraction) {
  require is_permutation(slopes.observations(), points), slopes.count() == slope_count(points)
  claim not slopes.is_median(median) or is_median(points, median)

  count = slope_count(points)
  prove every found: Fraction {
    (not slopes.is_at_rank(found, (count - 1) / 2) or is_at_rank(points, found, (count - 1) / 2))
      and (not slopes.is_at_rank(found, count / 2) or is_at_rank(points, found, count / 2))
  } by {
    rank_is_the_callers(slopes, points, found, (count - 1) / 2)
  }
}

proof fn thorough_search_is_used(slopes: Slopes, points: [Observation]) {
  require is_permutation(slopes.observations(), points)
  claim not is_left_to_thorough_search(points) or not slopes.has_quick_search()
}

proof fn lower_fraction_has_lower_ranks(points: [Observation], a: Fraction, b: Fraction) {
  claim if a.rise() * b.run() < b.rise() * a.run() {
    slopes_up_to(points, a.rise(), a.run()) <= slopes_below(points, b.rise(), b.run())
  }
}

proof fn median_is_mean_of(
  points: [Observation],
  median: Fraction,
  lower: Fraction,
  upper: Fraction,
) {
  spec count = slope_count(points)

  require is_median(points, median),
    is_at_rank(points, lower, (count - 1) / 2),
    is_at_rank(points, upper, count / 2)

  claim median.is_mean_of(lower, upper)

  prove every other: Fraction {
    not is_at_rank(points, other, (count - 1) / 2) or other == lower
  } by {
    one_fraction_has_a_rank(points, other, lower, (count - 1) / 2)
  }

  prove every other: Fraction { not is_at_rank(points, other, count / 2) or other == upper } by {
    one_fraction_has_a_rank(points, other, upper, count / 2)
  }
}

proof fn median_in_any_order(points: [Observation], order: [Observation], median: Fraction) {
  require is_permutation(points, order), is_median(points, median)
  claim is_median(order, median)

  slopes_are_counted(points, points)
  slopes_are_counted(points, order)
  prove every slope: Fraction {
    slopes_below(points, slope.rise(), slope.run())
        == slopes_below(order, slope.rise(), slope.run())
      and slopes_up_to(points, slope.rise(), slope.run())
        == slopes_up_to(order, slope.rise(), slope.run())
  } by {
    counts_in_any_order(points, order, slope.rise(), slope.run())
  }
}

proof fn counts_in_any_order(points: [Observation], order: [Observation], rise: Int, run: Int) {
  require is_permutation(points, order)
  claim slopes_below(points, rise, run) == slopes_below(order, rise, run)
  claim slopes_up_to(points, rise, run) == slopes_up_to(order, rise, run)

  // Each side is a count of pairs, and those are the same in any order.
  below_is_pairs(points, rise, run)
  below_is_pairs(order, rise, run)
  up_to_is_pairs(points, rise, run)
  up_to_is_pairs(order, rise, run)  // Each of the four sides needs its own step.
  counting.symmetric(
    points,
    order,
    (a, b) => is_below(a, b, rise, run) or is_below(b, a, rise, run),
  )
  counting.symmetric(
    points,
    order,
    (a, b) => is_up_to(a, b, rise, run) or is_up_to(b, a, rise, run),
  )
}

proof fn copies_from_one(earlier: Observation, points: [Observation], slope: Fraction, pair: Pair) {
  decreases points.size
  claim points
      .filter(later => has_exact_slope(earlier, later, slope))
      .map(later => Pair { earlier, later })
      .count_of(pair)
    == if pair.earlier == earlier and has_exact_slope(earlier, pair.later, slope) {
      points.count_of(pair.later)
    } else {
      0
    }

  if points.size > 0 {
    copies_from_one(earlier, points[..points.size - 1], slope, pair)
  }
}

proof fn copies_from(firsts: [Observation], points: [Observation], slope: Fraction, pair: Pair) {
  decreases firsts.size
  claim pairs_with(firsts, points, slope).count_of(pair)
    == if has_exact_slope(pair.earlier, pair.later, slope) {
      firsts.count_of(pair.earlier) * points.count_of(pair.later)
    } else {
      0
    }

  if firsts.last() is some(last) {
    copies_from(firsts[..firsts.size - 1], points, slope, pair)
    copies_from_one(last, points, slope, pair)
  }
}

proof fn partners_have_exact_slope(a: Observation, b: Observation, slope: Slope, found: Fraction) {
  require slope.run > 0, fraction.is_value_of(found, slope)
  claim slope_pairs.is_partner(a, b, slope) == has_exact_slope(a, b, found)
}

proof fn same_pairs(
  listed: [Pair],
  quotes: [Observation],
  points: [Observation],
  slope: Slope,
  found: Fraction,
) {
  require is_permutation(quotes, points), slope_pairs.are_pairs_of(listed, quotes, slope)
  require slope.run > 0, fraction.is_value_of(found, slope)
  claim is_permutation(listed, pairs_with(points, points, found))

  prove every pair: Pair {
    listed.count_of(pair) == pairs_with(points, points, found).count_of(pair)
  } by {
    copies_from(points, points, found, pair)
    partners_have_exact_slope(pair.earlier, pair.later, slope, found)
  }
}

proof fn pairs_are_the_callers(
  slopes: Slopes,
  points: [Observation],
  given: SlopePairs,
  found: Fraction,
) {
  require is_permutation(slopes.observations(), points), slopes.are_pairs_of(given, found)
  claim is_permutation(given.all(), pairs_with(points, points, found))
  claim given.all().size
    == slopes_up_to(points, found.rise(), found.run())
      - slopes_below(points, found.rise(), found.run())

  prove every slope: Slope {
    if slope.run > 0
        and fraction.is_value_of(found, slope)
        and slope_pairs.are_pairs_of(given.all(), slopes.observations(), slope) {
      is_permutation(given.all(), pairs_with(points, points, found))
    }
  } by {
    same_pairs(given.all(), slopes.observations(), points, slope, found)
  }

  each_rank_has_a_pair(points, found)
}

proof fn each_rank_has_a_pair(points: [Observation], slope: Fraction) {
  spec (rise, run) = (slope.rise(), slope.run())
  claim pairs_with(points, points, slope).size
    == slopes_up_to(points, rise, run) - slopes_below(points, rise, run)

  size_from(points, points, slope)
  prove points.sum(a => points.count(b => is_up_to(a, b, rise, run)))
    == slopes_up_to(points, rise, run)
  prove points.sum(a => points.count(b => is_below(a, b, rise, run)))
    == slopes_below(points, rise, run)
}

proof fn size_from(firsts: [Observation], points: [Observation], slope: Fraction) {
  spec (rise, run) = (slope.rise(), slope.run())

  decreases firsts.size

  claim pairs_with(firsts, points, slope).size
    == firsts.sum(a => points.count(b => is_up_to(a, b, rise, run)))
      - firsts.sum(a => points.count(b => is_below(a, b, rise, run)))

  if firsts.last() is some(last) {
    size_from(firsts[..firsts.size - 1], points, slope)
    counting.count_shared_out(
      points,
      b => is_up_to(last, b, rise, run),
      b => is_below(last, b, rise, run),
      b => has_exact_slope(last, b, slope),
    )
  }
}
