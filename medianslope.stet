// The exact median, or any other rank, of the slopes between all pairs of observations. It takes
// memory in proportion to the observations, and not to their pairs.

pub module

import ./engine/fraction
import ./engine/quick { Guide }
import ./engine/search { Search }
import ./engine/series { Series }
import ./engine/slope { Slope }

// A price at a time. Each is a whole number of any unit, such as cents and milliseconds.
pub type Observation = slope.Observation

// An exact slope, in units of price per unit of time.
pub type Fraction = fraction.Fraction

// Not many more than this would have too many pairs to count in an Int.
pub const max_observations = series.max_observations

// The thorough search holds up to one slope for each observation, or this many if that's more.
const min_room = 256

// The slopes between all pairs of some observations. It stores only the observations, and a sample.
pub type Slopes { series: Series, guide: Guide? }

// The observations that it was given, in some order.
pub spec fn Slopes.observations(self) -> [Observation] { @series.quotes }

// The observations may be in any order, and may repeat.
pub fn Slopes.new(observations: [Observation]) -> Slopes {
  require observations.size <= max_observations
  claim is_permutation(result.observations(), observations)

  series = Series.new(observations)
  Slopes { guide: Guide.new(series), series }
}

// Returns the number of slopes, which is the number of pairs observed at different times.
pub fn Slopes.count(self) -> Int { @series.slope_count }

// Returns the number of pairs that are left out because they were observed at the same time.
pub fn Slopes.same_time_pairs(self) -> Int { @series.pair_count() - @count() }

// Returns the middle slope, or the mean of the middle two. It's none if there are no slopes. The
// seed affects only the running time.
pub fn Slopes.median(self, seed: Int = 0) -> Fraction? uses Log {
  claim (result is none) == (@count() == 0)

  count = @count()
  if count == 0 { return none }

  (lower, upper) = @find((count - 1) / 2, count / 2, seed)
  if count % 2 == 1 { return fraction.of_slope(lower) }
  fraction.mean(fraction.of_slope(lower), fraction.of_slope(upper))
}

// Returns the slope that would be at index `rank` if they were all sorted, lowest first. It's none
// if `rank` is outside `0..count()`. The seed affects only the running time.
pub fn Slopes.at_rank(self, rank: Int, seed: Int = 0) -> Fraction? uses Log {
  claim (result is not none) == (0 <= rank < @count())

  if rank < 0 or rank >= @count() { return none }

  fraction.of_slope(@find(rank, rank, seed).0)
}

// Returns the slopes of two ranks that are equal or next to each other.
fn Slopes.find(self, first: Int, last: Int, seed: Int) -> (Slope, Slope) {
  if @guide is some(guide) and guide.find(@series, first, last, seed) is some(found) {
    return found
  }

  var search = Search.new(@series, max(@series.points.size, min_room), seed)
  lower = search.find(first)
  (lower, if last == first { lower } else { search.find(last) })
}
