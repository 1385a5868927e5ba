// The exact median, or any other rank, of the slopes between all pairs of observations, and the
// trend line that has that slope. It takes memory in proportion to the observations, and not to
// their pairs.

pub module

import ./engine/fraction
import ./engine/quick { Guide }
import ./engine/ranks { all_slopes, has_rank }
import ./engine/search { Search }
import ./engine/series { Series }
import ./engine/slope { Slope }
import ./engine/slope_pairs
import ./engine/trend

// A price at a time. Each is a whole number of any unit, such as cents and milliseconds.
pub type Observation = slope.Observation

// An exact number, in units of price, or for a slope, of price per unit of time.
pub type Fraction = fraction.Fraction

// Two observations at different times, as `earlier` and `later`.
pub type Pair = slope_pairs.Pair

// The pairs that have one slope. They can be counted, and gone through in order.
pub type SlopePairs = slope_pairs.SlopePairs

// A place among those pairs, which gives the rest of them one at a time.
pub type PairIter = slope_pairs.PairIter

// The line of the median slope through the middle of some observations.
pub type TrendLine = trend.TrendLine

// A quote that stands off a trend line, with its position and its signed residual.
pub type WildQuote = trend.WildQuote

// Not many more than this would have too many pairs to count in an Int.
pub const max_observations = series.max_observations

// The thorough search holds up to one slope for each observation, or this many if that's more.
const min_room = 256

// The slopes between all pairs of some observations. It stores only the observations, and a sample.
pub type Slopes { series: Series, guide: Guide? }
  claim @guide is none or quick.suits(@series)

// The observations that it was given, in some order.
internal spec fn Slopes.observations(self) -> [Observation] { @series.quotes }

internal spec fn Slopes.has_quick_search(self) -> Bool { @guide is not none }

// The quick search gives no answer for these two ranks, or the right ones. That's only tested, and
// it's all that the proof of an answer takes for granted.
internal spec fn Slopes.quick_search_is_right(self, first: Int, last: Int, seed: Int) -> Bool {
  if @guide is some(guide)
      and 0 <= first <= last < @series.slope_count
      and guide.find(@series, first, last, seed) is some((lower, upper)) {
    slopes = all_slopes(@series.quotes)
    return has_rank(slopes, lower, first) and has_rank(slopes, upper, last)
  }

  true
}

// Sorting every slope would put this fraction at index `rank`.
internal spec fn Slopes.is_at_rank(self, found: Fraction, rank: Int) -> Bool {
  any slope: Slope {
    has_rank(all_slopes(@series.quotes), slope, rank) and fraction.is_value_of(found, slope)
  }
}

// It's the mean of the middle two slopes, which are one and the same if the count is odd.
internal spec fn Slopes.is_median(self, median: Fraction) -> Bool {
  count = @series.slope_count
  any lower: Fraction {
    any upper: Fraction {
      @is_at_rank(lower, (count - 1) / 2)
        and @is_at_rank(upper, count / 2)
        and median.is_mean_of(lower, upper)
    }
  }
}

// They're the pairs whose slope is this fraction.
internal spec fn Slopes.are_pairs_of(self, pairs: SlopePairs, found: Fraction) -> Bool {
  any slope: Slope {
    slope.run > 0
      and fraction.is_value_of(found, slope)
      and slope_pairs.are_pairs_of(pairs.all(), @series.quotes, slope)
  }
}

// The observations may be in any order, and may repeat.
pub fn Slopes.new(observations: [Observation]) -> Slopes {
  require observations.size <= max_observations
  claim is_permutation(result.observations(), observations)

  series = Series.new(observations)
  Slopes { guide: Guide.new(series), series }
}

// Returns the number of slopes, which is the number of pairs observed at different times.
pub fn Slopes.count(self) -> Int { @series.slope_count }

// Returns the number of pairs that are left out because they were observed at the same time.
pub fn Slopes.same_time_pairs(self) -> Int { @series.pair_count() - @count() }

// Returns the middle slope, or the mean of the middle two. It's none if there are no slopes. The
// seed affects only the running time.
pub fn Slopes.median(self, seed: Int = 0) -> Fraction? {
  claim (result is none) == (@count() == 0)
  claim if result is some(median)
      and @quick_search_is_right((@count() - 1) / 2, @count() / 2, seed) {
    @is_median(median)
  }

  count = @count()
  if count == 0 { return none }

  (lower, upper) = @find((count - 1) / 2, count / 2, seed)
  low = fraction.of_slope(lower)
  if count % 2 == 1 { low } else { fraction.mean(low, fraction.of_slope(upper)) }
}

// Returns the slope that would be at index `rank` if they were all sorted, lowest first. It's none
// if `rank` is outside `0..count()`. The seed affects only the running time.
pub fn Slopes.at_rank(self, rank: Int, seed: Int = 0) -> Fraction? {
  claim (result is not none) == (0 <= rank < @count())
  claim if result is some(found) and @quick_search_is_right(rank, rank, seed) {
    @is_at_rank(found, rank)
  }

  if rank < 0 or rank >= @count() { return none }

  fraction.of_slope(@find(rank, rank, seed).0)
}

// Returns the pairs whose slope is exactly the one at `rank`. It's none if there's no such slope.
// The seed affects only the running time.
pub fn Slopes.pairs_at_rank(self, rank: Int, seed: Int = 0) -> SlopePairs? {
  claim (result is not none) == (0 <= rank < @count())
  claim if result is some(pairs) { slope_pairs.is_in_order(pairs.all()) }
  claim if result is some(pairs) and @at_rank(rank, seed) is some(found) {
    @are_pairs_of(pairs, found)
  }

  if rank < 0 or rank >= @count() { return none }

  slope_pairs.pairs_of(@series, @find(rank, rank, seed).0)
}

// Returns the observations' trend line. It's none if there's no median slope. The seed affects only
// the running time.
pub fn Slopes.trend_line(self, seed: Int = 0) -> TrendLine? {
  claim (result is none) == (@count() == 0)
  claim if result is some(line) { line.slope == @median(seed) and line.fits(@observations()) }

  median = try @median(seed)
  trend.fit(@series.observations(), median)
}

// Returns the slopes of two ranks that are equal or next to each other.
fn Slopes.find(self, first: Int, last: Int, seed: Int) -> (Slope, Slope) {
  proved require 0 <= first <= last < @series.slope_count, last <= first + 1
  claim if @quick_search_is_right(first, last, seed) {
    slopes = all_slopes(@series.quotes)
    has_rank(slopes, result.0, first) and has_rank(slopes, result.1, last)
  }

  if @guide is some(guide) and guide.find(@series, first, last, seed) is some(found) {
    return found
  }

  search_thoroughly(@series, first, last, seed)
}

fn search_thoroughly(series: Series, first: Int, last: Int, seed: Int) -> (Slope, Slope) {
  spec slopes = all_slopes(series.quotes)
  proved require 0 <= first <= last < series.slope_count, last <= first + 1
  claim has_rank(slopes, result.0, first) and has_rank(slopes, result.1, last)
  claim terminates
  claim never panics except ["deep recursion"]

  var search = Search.new(series, max(series.points.size, min_room), seed)
  prove search.holds(first)
  lower = search.find(first)
  (lower, if last == first { lower } else { search.find(last) })
}
