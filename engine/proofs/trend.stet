// Ties the whole line's arithmetic to the fractions that callers see.

part of trend

proof fn gap_is_residual(line: TrendLine, quote: Observation) {
  spec gap = line.whole.gap(quote)
  spec residual = line.scaled_residual(quote)
  claim line.scale() > 0 and gap * line.scale() == residual * line.whole.run.value()
  claim gap.abs() * line.scale() == residual.abs() * line.whole.run.value()
}

proof fn intercept_fits(line: TrendLine, quotes: [Observation]) {
  spec heights = heights_of(quotes, line.slope)

  require is_twice_median(heights, line.whole.offset.value())

  claim is_median(line.intercept, heights, line.slope.run())
}

proof fn scatter_fits(line: TrendLine, quotes: [Observation], sum: Int) {
  spec gaps = quotes.map(quote => line.whole.gap(quote).abs())
  spec distances = line.distances_to(quotes)
  spec run = line.whole.run.value()

  require is_twice_median(gaps, sum), line.scatter.is_ratio(sum, 2 * run)

  claim is_median(line.scatter, distances, line.scale())

  prove every at in 0..quotes.size { gaps[at] * line.scale() == distances[at] * run } by {
    gap_is_residual(line, quotes[at])
  }

  middle.median_rescales(gaps, run, distances, line.scale(), sum)
}

pub proof fn fits_in_any_order(line: TrendLine, quotes: [Observation], order: [Observation]) {
  require is_permutation(quotes, order), line.fits(quotes)
  claim line.fits(order)

  // The heights and the distances are only reordered, so each keeps its median.
  permutation_map(quotes, order, quote => line.scaled_residual(quote).abs())

  // The scatter is the median of the distances, and the intercept that of the heights.
  median_in_any_order(
    line.scatter,
    line.distances_to(quotes),
    line.distances_to(order),
    line.scale(),
  )
  median_in_any_order(
    line.intercept,
    heights_of(quotes, line.slope),
    heights_of(order, line.slope),
    line.slope.run(),
  )
}

proof fn median_in_any_order(median: Fraction, numbers: [Int], order: [Int], scale: Int) {
  require is_permutation(numbers, order), is_median(median, numbers, scale)
  claim is_median(median, order, scale)

  prove every lower in numbers {
    every upper in numbers {
      are_middle(numbers, lower, upper) == are_middle(order, lower, upper)
    }
  }
}

pub proof fn fitted_line_halves(line: TrendLine, quotes: [Observation]) {
  require line.fits(quotes)
  claim 2 * quotes.count(quote => line.scaled_residual(quote) > 0) <= quotes.size
  claim 2 * quotes.count(quote => line.scaled_residual(quote) < 0) <= quotes.size

  heights = heights_of(quotes, line.slope)
  offset = line.whole.offset.value()

  middle.median_halves(heights, offset)
  prove every quote in quotes {
    (line.scaled_residual(quote) > 0) == (line.whole.gap(quote) > 0)
      and (line.scaled_residual(quote) < 0) == (line.whole.gap(quote) < 0)
  } by {
    gap_is_residual(line, quote)
  }

  counting.count_alike(
    quotes,
    quote => line.scaled_residual(quote) > 0,
    heights,
    height => 2 * height > offset,
  )
  counting.count_alike(
    quotes,
    quote => line.scaled_residual(quote) < 0,
    heights,
    height => 2 * height < offset,
  )
}

proof fn one_median(a: Fraction, b: Fraction, numbers: [Int], scale: Int) {
  require scale > 0, is_median(a, numbers, scale), is_median(b, numbers, scale)
  claim a == b

  (first, last) = ((numbers.size - 1) / 2, numbers.size / 2)
  if numbers.first_where(number => middle.has_rank(numbers, number, first)) is some(lower)
      and numbers.first_where(number => middle.has_rank(numbers, number, last)) is some(upper) {
    prove every number in numbers {
      (not middle.has_rank(numbers, number, first) or number == lower)
        and (not middle.has_rank(numbers, number, last) or number == upper)
    } by {
      middle.one_number_has_a_rank(numbers, number, lower, first)
      middle.one_number_has_a_rank(numbers, number, upper, last)
    }

    fraction.equals_by_value(a, b)
  }
}

pub proof fn one_line_fits(a: TrendLine, b: TrendLine, quotes: [Observation]) {
  require a.slope == b.slope, a.fits(quotes), b.fits(quotes)
  claim a == b

  one_median(a.intercept, b.intercept, heights_of(quotes, a.slope), a.slope.run())
  one_median(a.scatter, b.scatter, a.distances_to(quotes), a.scale())
  a.whole.rise.equals_by_value(b.whole.rise)
  a.whole.run.equals_by_value(b.whole.run)
  a.whole.offset.equals_by_value(b.whole.offset)
}

spec fn is_tame_limit(line: TrendLine, limits: Limits, limit: Int) -> Bool {
  every quote: Observation {
    is_wild(line, quote, limits) == (line.whole.gap(quote).abs() > limit)
  }
}

proof fn larger_limit_decides(line: TrendLine, limits: Limits, quotient: Int, remainder: Int) {
  spec run = line.whole.run.value()
  spec divisor = line.scatter.run() * limits.units_in_one

  require 0 <= remainder < divisor
  require quotient * divisor + remainder == run * line.scatter.rise() * limits.units

  claim is_tame_limit(line, limits, max(run * limits.floor, quotient))

  prove every quote: Observation {
    is_wild(line, quote, limits)
      == (line.whole.gap(quote).abs() > max(run * limits.floor, quotient))
  } by {
    gap = line.whole.gap(quote).abs()
    distance = line.scaled_residual(quote).abs()

    // The gap and the distance differ only in their units, so they pass the same limits.
    gap_is_residual(line, quote)
    comparison_rescales(gap, run, distance, line.scale(), limits.floor, 1)

    // That was the floor, and this is multiple × scatter.
    comparison_rescales(
      gap,
      run,
      distance,
      line.scale(),
      limits.units * line.scatter.rise(),
      divisor,
    )
    prove (gap > quotient) == (gap * divisor > quotient * divisor + remainder)
  }
}

// Two equal ratios are on the same side of top / bottom.
proof fn comparison_rescales(a: Int, a_scale: Int, b: Int, b_scale: Int, top: Int, bottom: Int) {
  require a_scale > 0, b_scale > 0, bottom > 0, a * b_scale == b * a_scale
  claim (a * bottom > top * a_scale) == (b * bottom > top * b_scale)
}

// They're the quotes before `end` that are beyond the limit, once each, in any order.
spec fn are_outliers(
  line: WholeLine,
  quotes: [Observation],
  end: Int,
  limit: Int,
  outliers: [Outlier],
) -> Bool {
  end <= quotes.size
    and (every outlier in outliers {
      0 <= outlier.position < end and outlier.residual.value() == line.gap(quotes[outlier.position])
    })
    and every at in 0..end {
      outliers.count(outlier => outlier.position == at) == Int(line.gap(quotes[at]).abs() > limit)
    }
}

spec fn is_farthest_first(outliers: [Outlier]) -> Bool {
  every at in 1..outliers.size { comes_before(outliers[at - 1], outliers[at]) }
}

spec fn comes_before(a: Outlier, b: Outlier) -> Bool {
  lead = a.residual.value().abs() - b.residual.value().abs()
  lead > 0 or (lead == 0 and a.position < b.position)
}

spec fn is_made_from(
  line: TrendLine,
  found: WildQuote,
  outlier: Outlier,
  quotes: [Observation],
) -> Bool {
  0 <= outlier.position < quotes.size
    and found.position == outlier.position
    and found.observation == quotes[outlier.position]
    and found.residual.is_ratio(outlier.residual.value(), line.whole.run.value())
}

proof fn outliers_are_wild(
  line: TrendLine,
  quotes: [Observation],
  limits: Limits,
  limit: Int,
  outliers: [Outlier],
  wild: [WildQuote],
) {
  require is_tame_limit(line, limits, limit), is_farthest_first(outliers)
  require are_outliers(line.whole, quotes, quotes.size, limit, outliers), wild.size == outliers.size
  require every at in 0..wild.size { is_made_from(line, wild[at], outliers[at], quotes) }
  claim is_wild_list(line, wild, quotes, limits)

  prove every at in 0..quotes.size {
    wild.count(found => found.position == at) == Int(is_wild(line, quotes[at], limits))
  } by {
    counting.count_alike(
      wild,
      found => found.position == at,
      outliers,
      outlier => outlier.position == at,
    )
  }

  prove every at in 0..wild.size { describes(line, wild[at], quotes) } by {
    quote = wild[at].observation
    gap_is_residual(line, quote)
  }

  prove every at in 1..wild.size { lists_before(line, wild[at - 1], wild[at]) } by {
    gaps_keep_order(line, wild[at - 1].observation, wild[at].observation)
  }
}

proof fn gaps_keep_order(line: TrendLine, a: Observation, b: Observation) {
  spec by_gap = line.whole.gap(a).abs() - line.whole.gap(b).abs()
  spec by_residual = line.scaled_residual(a).abs() - line.scaled_residual(b).abs()
  claim (by_gap > 0) == (by_residual > 0) and (by_gap == 0) == (by_residual == 0)

  gap_is_residual(line, a)
  gap_is_residual(line, b)
}
