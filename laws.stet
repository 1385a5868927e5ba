// The package's promises, stated about the caller's own observations. Users can't import this.

part proofs/laws

import ./engine/counting { count_across, count_pairs }
import ./engine/fraction
import ./engine/ranks { all_slopes, count_below, count_up_to, has_rank }
import ./engine/slope { Slope, has_slope, share_time }
import ./engine/slope_pairs { is_in_order }
import ./engine/trend { Limits, is_wild_list }
import ./medianslope { Fraction, Observation, Pair, SlopePairs, Slopes, TrendLine, WildQuote }

// The number of slopes that are below rise / run, where run is positive.
spec fn slopes_below(points: [Observation], rise: Int, run: Int) -> Int {
  points.sum(a => points.count(b => {
    a.time < b.time and (b.price - a.price) * run < rise * (b.time - a.time)
  }))
}

spec fn slopes_up_to(points: [Observation], rise: Int, run: Int) -> Int {
  points.sum(a => points.count(b => {
    a.time < b.time and (b.price - a.price) * run <= rise * (b.time - a.time)
  }))
}

spec fn slope_count(points: [Observation]) -> Int {
  points.sum(a => points.count(b => a.time < b.time))
}

// Sorting every slope would put this fraction at index `rank`.
spec fn is_at_rank(points: [Observation], slope: Fraction, rank: Int) -> Bool {
  (rise, run) = (slope.numerator.value(), slope.denominator.value())
  run > 0 and slopes_below(points, rise, run) <= rank < slopes_up_to(points, rise, run)
}

// It's the mean of the middle two slopes, which are one and the same if their count is odd.
spec fn is_median(points: [Observation], median: Fraction) -> Bool {
  count = slope_count(points)
  any lower: Fraction {
    any upper: Fraction {
      is_at_rank(points, lower, (count - 1) / 2)
        and is_at_rank(points, upper, count / 2)
        and median.is_mean_of(lower, upper)
    }
  }
}

// The quick search isn't tried on these, so nothing about their answers is left to tests.
spec fn is_left_to_thorough_search(points: [Observation]) -> Bool {
  points.size < 16 or any a in points {
    any b in points { a.price - b.price >= 1 << 32 }
  }
}

// An answer, and the slopes that it was asked of. A proof of it has to suppose that the quick
// search was right, if that was used, since that's only tested.
pub data Answer { slopes: Slopes, found: Fraction? }

pub fn slope_at(points: [Observation], rank: Int, seed: Int) -> Answer {
  claim (result.found is not none) == (0 <= rank < slope_count(points))
  claim if result.found is some(slope) and result.slopes.quick_search_is_right(rank, rank, seed) {
    is_at_rank(points, slope, rank)
  }

  claim if result.found is some(slope) and is_left_to_thorough_search(points) {
    is_at_rank(points, slope, rank)
  }

  tested claim if result.found is some(slope) { is_at_rank(points, slope, rank) }

  slopes = Slopes.new(points)
  found = slopes.at_rank(rank, seed)
  proof slopes_are_counted(slopes.observations(), points)
  proof if found is some(slope) { rank_is_the_callers(slopes, points, slope, rank) }
  proof thorough_search_is_used(slopes, points)
  Answer { slopes, found }
}

pub fn median_of(points: [Observation], seed: Int) -> Answer {
  spec count = slope_count(points)
  claim (result.found is none) == (count == 0)
  claim if result.found is some(median)
      and result.slopes.quick_search_is_right((count - 1) / 2, count / 2, seed) {
    is_median(points, median)
  }

  claim if result.found is some(median) and is_left_to_thorough_search(points) {
    is_median(points, median)
  }

  slopes = Slopes.new(points)
  found = slopes.median(seed)
  proof slopes_are_counted(slopes.observations(), points)
  proof if found is some(median) { median_is_the_callers(slopes, points, median) }
  proof thorough_search_is_used(slopes, points)
  Answer { slopes, found }
}

// Only one fraction has a given rank, so the seed has no say in a right answer.
pub proof fn one_fraction_has_a_rank(points: [Observation], a: Fraction, b: Fraction, rank: Int) {
  require is_at_rank(points, a, rank), is_at_rank(points, b, rank)
  claim a == b

  lower_fraction_has_lower_ranks(points, a, b)
  lower_fraction_has_lower_ranks(points, b, a)
  fraction.equals_by_value(a, b)
}

pub proof fn one_fraction_is_the_median(points: [Observation], a: Fraction, b: Fraction) {
  require is_median(points, a), is_median(points, b)
  claim a == b

  count = slope_count(points)
  prove every lower: Fraction {
    every upper: Fraction {
      not (is_at_rank(points, lower, (count - 1) / 2)
          and is_at_rank(points, upper, count / 2)
          and a.is_mean_of(lower, upper))
        or a == b
    }
  } by {
    median_is_mean_of(points, b, lower, upper)
    fraction.one_mean(a, b, lower, upper)
  }
}

// Returns the number of slopes, and of pairs that are left out.
pub fn pair_counts(points: [Observation]) -> (Int, Int) {
  claim result.0 == slope_count(points)
  claim 2 * result.1 == points.sum(a => points.count(b => a.time == b.time)) - points.size
  claim result.0 + result.1 == points.size * (points.size - 1) / 2

  slopes = Slopes.new(points)
  proof slopes_are_counted(slopes.observations(), points)
  proof the_rest_share_a_time(slopes.observations(), points)
  (slopes.count(), slopes.same_time_pairs())
}

spec fn has_exact_slope(a: Observation, b: Observation, slope: Fraction) -> Bool {
  a.time < b.time and (b.price - a.price) * slope.run() == slope.rise() * (b.time - a.time)
}

// Takes each of the firsts with each of the seconds, and keeps the pairs that have this slope.
spec fn pairs_with(firsts: [Observation], seconds: [Observation], slope: Fraction) -> [Pair] {
  firsts.flat_map(earlier => {
    seconds
      .filter(later => has_exact_slope(earlier, later, slope))
      .map(later => Pair { earlier, later })
  })
}

// The count that a caller is told, the pairs that it then goes through, and the slopes it asked.
pub data ListedPairs { slopes: Slopes, count: Int, pairs: List<Pair> }

// None of these depends on the quick search being right. For the slope itself, see `slope_at`.
pub fn pairs_behind(points: [Observation], rank: Int, seed: Int) -> ListedPairs? {
  claim (result is not none) == (0 <= rank < slope_count(points))
  claim if result is some(behind) {
    behind.count == behind.pairs.size and is_in_order(behind.pairs)
  }

  claim if result is some(behind) and behind.slopes.at_rank(rank, seed) is some(slope) {
    is_permutation(behind.pairs, pairs_with(points, points, slope))
  }

  // There's a pair for each rank that has the slope, so a right slope never has an empty list.
  claim if result is some(behind) and behind.slopes.at_rank(rank, seed) is some(slope) {
    behind.count
      == slopes_up_to(points, slope.rise(), slope.run())
        - slopes_below(points, slope.rise(), slope.run())
  }

  slopes = Slopes.new(points)
  proof slopes_are_counted(slopes.observations(), points)
  found = try slopes.pairs_at_rank(rank, seed)
  listed = found.iter().list()
  prove listed == found.all()
  proof if slopes.at_rank(rank, seed) is some(slope) {
    pairs_are_the_callers(slopes, points, found, slope)
  }

  ListedPairs { count: found.count(), pairs: listed, slopes }
}

// A trend line, and the slopes that it was asked of.
pub data Trend { slopes: Slopes, line: TrendLine? }

// None of these depends on the quick search being right. For the slope itself, see `median_of`.
pub fn trend_of(points: [Observation], seed: Int) -> Trend {
  claim (result.line is none) == (slope_count(points) == 0)
  claim if result.line is some(line) {
    line.slope == result.slopes.median(seed) and line.fits(points)
  }

  claim if result.line is some(line) {
    2 * points.count(point => line.scaled_residual(point) > 0) <= points.size
      and 2 * points.count(point => line.scaled_residual(point) < 0) <= points.size
  }

  slopes = Slopes.new(points)
  line = slopes.trend_line(seed)
  proof slopes_are_counted(slopes.observations(), points)
  proof if line is some(fitted) {
    trend.fits_in_any_order(fitted, slopes.observations(), points)
    trend.fitted_line_halves(fitted, points)
  }

  Trend { slopes, line }
}

// So neither the seed nor the order of the observations has a say in a line whose slope is right.
pub proof fn one_line_is_the_trend(
  points: [Observation],
  shuffled: [Observation],
  a: TrendLine,
  b: TrendLine,
) {
  require is_permutation(points, shuffled)
  require is_median(points, a.slope), a.fits(points)
  require is_median(shuffled, b.slope), b.fits(shuffled)
  claim a == b

  median_in_any_order(points, shuffled, a.slope)
  one_fraction_is_the_median(shuffled, a.slope, b.slope)
  trend.fits_in_any_order(a, points, shuffled)
  trend.one_line_fits(a, b, shuffled)
}

// Any other Decimal type would do, since `TrendLine.screen` is proved for them all.
pub type Multiple = Decimal(9)

pub fn wild_in(
  line: TrendLine,
  quotes: [Observation],
  multiple: Multiple,
  floor: Int,
) -> List<WildQuote>? {
  spec limits = Limits { units: multiple.units, units_in_one: 1_000_000_000, floor }
  claim (result is none) == (multiple < 0 or floor < 0)
  claim if result is some(wild) { is_wild_list(line, wild, quotes, limits) }

  line.wild_quotes(quotes, multiple, floor)
}
