// Ties the laws' counts, which take each observation with each, to the engine's.

part of laws

spec fn is_earlier(a: Observation, b: Observation) -> Bool { a.time < b.time }

proof fn slopes_are_counted(quotes: [Observation], points: [Observation]) {
  require is_permutation(quotes, points)
  claim count_pairs(quotes, has_slope) == slope_count(points)

  prove count_across(points, points, is_earlier)
      == points.sum(a => points.count(b => a.time < b.time)) by {
    pairs.by_columns(points, points, is_earlier)
  }

  prove count_across(points, points, is_earlier) == count_pairs(points, has_slope) by {
    pairs.both_ways(points, is_earlier)
    pairs.shared_out(points, has_slope, is_earlier, (a, b) => is_earlier(b, a))
  }

  pairs.symmetric(quotes, points, has_slope)
}

proof fn the_rest_share_a_time(quotes: [Observation], points: [Observation]) {
  require is_permutation(quotes, points)
  claim points.size * (points.size - 1) - 2 * count_pairs(quotes, has_slope)
    == points.sum(a => points.count(b => a.time == b.time)) - points.size

  prove count_across(points, points, share_time)
      == points.sum(a => points.count(b => a.time == b.time)) by {
    pairs.by_columns(points, points, share_time)
  }

  prove count_across(points, points, share_time)
      == 2 * count_pairs(points, share_time) + points.size by {
    pairs.twice(points, share_time)
    prove points.count(a => share_time(a, a)) == points.size
  }

  pairs.symmetric(quotes, points, has_slope)
  pairs.all_pass_one(points, has_slope, share_time)
}

spec fn is_below(a: Observation, b: Observation, rise: Int, run: Int) -> Bool {
  a.time < b.time and (b.price - a.price) * run < rise * (b.time - a.time)
}

spec fn is_up_to(a: Observation, b: Observation, rise: Int, run: Int) -> Bool {
  a.time < b.time and (b.price - a.price) * run <= rise * (b.time - a.time)
}

proof fn below_is_pairs(points: [Observation], rise: Int, run: Int) {
  claim slopes_below(points, rise, run)
    == count_pairs(points, (a, b) => is_below(a, b, rise, run) or is_below(b, a, rise, run))

  prove count_across(points, points, (a, b) => is_below(a, b, rise, run))
      == slopes_below(points, rise, run) by {
    pairs.by_columns(points, points, (a, b) => is_below(a, b, rise, run))
  }

  pairs.one_way(
    points,
    (a, b) => is_below(a, b, rise, run),
    (a, b) => is_below(a, b, rise, run) or is_below(b, a, rise, run),
  )
}

proof fn up_to_is_pairs(points: [Observation], rise: Int, run: Int) {
  claim slopes_up_to(points, rise, run)
    == count_pairs(points, (a, b) => is_up_to(a, b, rise, run) or is_up_to(b, a, rise, run))

  prove count_across(points, points, (a, b) => is_up_to(a, b, rise, run))
      == slopes_up_to(points, rise, run) by {
    pairs.by_columns(points, points, (a, b) => is_up_to(a, b, rise, run))
  }

  pairs.one_way(
    points,
    (a, b) => is_up_to(a, b, rise, run),
    (a, b) => is_up_to(a, b, rise, run) or is_up_to(b, a, rise, run),
  )
}

spec fn is_same_value(slope: Slope, rise: Int, run: Int) -> Bool {
  run > 0 and slope.run > 0 and rise * slope.run == slope.signed_rise() * run
}

proof fn pair_compares_alike(a: Observation, b: Observation, slope: Slope, rise: Int, run: Int) {
  require is_same_value(slope, rise, run)
  claim if a.time < b.time {
    is_below(a, b, rise, run) == slope_of(a, b).lies_below(slope)
      and is_up_to(a, b, rise, run) == not slope.lies_below(slope_of(a, b))
      and slope_of(a, b) == slope_of(b, a)
  }

  if a.time < b.time {
    (up, along) = (b.price - a.price, b.time - a.time)
    prove slope_of(a, b).signed_rise() == up and slope_of(a, b).run == along
    cross_products_chain(up, along, rise, run, slope.signed_rise(), slope.run)
    cross_products_chain(up, along, slope.signed_rise(), slope.run, rise, run)
    cross_products_chain(rise, run, slope.signed_rise(), slope.run, up, along)
    cross_products_chain(slope.signed_rise(), slope.run, rise, run, up, along)
  }
}

proof fn counts_agree(
  quotes: [Observation],
  points: [Observation],
  slope: Slope,
  rise: Int,
  run: Int,
) {
  require is_permutation(points, quotes), is_same_value(slope, rise, run)
  claim count_below(all_slopes(quotes), slope) == slopes_below(points, rise, run)
  claim count_up_to(all_slopes(quotes), slope) == slopes_up_to(points, rise, run)

  prove every a: Observation {
    every b: Observation {
      (is_below(a, b, rise, run) or is_below(b, a, rise, run))
          == (has_slope(a, b) and slope_of(a, b).lies_below(slope))
        and (is_up_to(a, b, rise, run) or is_up_to(b, a, rise, run))
          == (has_slope(a, b) and not slope.lies_below(slope_of(a, b)))
    }
  } by {
    pair_compares_alike(a, b, slope, rise, run)
    pair_compares_alike(b, a, slope, rise, run)
  }

  below_is_pairs(points, rise, run)
  up_to_is_pairs(points, rise, run)
  ranks.in_any_order(
    quotes,
    points,
    other => other.lies_below(slope),
    (a, b) => is_below(a, b, rise, run) or is_below(b, a, rise, run),
  )
  ranks.in_any_order(
    quotes,
    points,
    other => not slope.lies_below(other),
    (a, b) => is_up_to(a, b, rise, run) or is_up_to(b, a, rise, run),
  )
}

proof fn rank_is_the_callers(slopes: Slopes, points: [Observation], found: Fraction, rank: Int) {
  require is_permutation(slopes.observations(), points)
  claim not slopes.is_at_rank(found, rank) or is_at_rank(points, found, rank)

  prove every slope: Slope {
    not (has_rank(all_slopes(slopes.observations()), slope, rank)
        and fraction.is_value_of(found, slope))
      or is_at_rank(points, found, rank)
  } by {
    counts_agree(slopes.observations(), points, slope, found.rise(), found.run())
  }
}

proof fn median_is_the_callers(slopes: Slopes, points: [Observation], median: Fraction) {
  require is_permutation(slopes.observations(), points), slopes.count() == slope_count(points)
  claim not slopes.is_median(median) or is_median(points, median)

  count = slope_count(points)
  prove every found: Fraction {
    (not slopes.is_at_rank(found, (count - 1) / 2) or is_at_rank(points, found, (count - 1) / 2))
      and (not slopes.is_at_rank(found, count / 2) or is_at_rank(points, found, count / 2))
  } by {
    rank_is_the_callers(slopes, points, found, (count - 1) / 2)
    rank_is_the_callers(slopes, points, found, count / 2)
  }
}

proof fn thorough_search_is_used(slopes: Slopes, points: [Observation]) {
  require is_permutation(slopes.observations(), points)
  claim not is_left_to_thorough_search(points) or not slopes.has_quick_search()

  permutation_has_same_items(slopes.observations(), points)
}

proof fn lower_fraction_has_lower_ranks(points: [Observation], a: Fraction, b: Fraction) {
  claim if a.rise() * b.run() < b.rise() * a.run() {
    slopes_up_to(points, a.rise(), a.run()) <= slopes_below(points, b.rise(), b.run())
  }

  (rise, run, higher_rise, higher_run) = (a.rise(), a.run(), b.rise(), b.run())
  if rise * higher_run < higher_rise * run {
    prove every x in points {
      every y in points {
        not is_up_to(x, y, rise, run) or is_below(x, y, higher_rise, higher_run)
      }
    } by {
      cross_products_chain(higher_rise, higher_run, y.price - x.price, y.time - x.time, rise, run)
    }

    up_to_is_pairs(points, rise, run)
    below_is_pairs(points, higher_rise, higher_run)
    pairs.at_most(
      points,
      (x, y) => is_up_to(x, y, rise, run) or is_up_to(y, x, rise, run),
      (x, y) => is_below(x, y, higher_rise, higher_run) or is_below(y, x, higher_rise, higher_run),
    )
  }
}

proof fn median_is_mean_of(
  points: [Observation],
  median: Fraction,
  lower: Fraction,
  upper: Fraction,
) {
  spec count = slope_count(points)

  require is_median(points, median),
    is_at_rank(points, lower, (count - 1) / 2),
    is_at_rank(points, upper, count / 2)

  claim median.is_mean_of(lower, upper)

  prove every other: Fraction {
    not is_at_rank(points, other, (count - 1) / 2) or other == lower
  } by {
    one_fraction_has_a_rank(points, other, lower, (count - 1) / 2)
  }

  prove every other: Fraction { not is_at_rank(points, other, count / 2) or other == upper } by {
    one_fraction_has_a_rank(points, other, upper, count / 2)
  }
}
