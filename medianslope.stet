// The exact median, or any other rank, of the slopes between all pairs of observations. It takes
// memory in proportion to the observations, and not to their pairs.

pub module

import ./engine/series { Series }
import ./engine/slope

// A price at a time. Each is a whole number of any unit, such as cents and milliseconds.
pub type Observation = slope.Observation

// Not many more than this would have too many pairs to count in an Int.
pub const max_observations = series.max_observations

// The slopes between all pairs of some observations. It stores only the observations.
pub type Slopes { series: Series }

// The observations may be in any order, and may repeat.
pub fn Slopes.new(observations: [Observation]) -> Slopes {
  require observations.size <= max_observations

  Slopes { series: Series.new(observations) }
}

// Returns the number of slopes, which is the number of pairs observed at different times.
pub fn Slopes.count(self) -> Int { @series.slope_count }

// Returns the number of pairs that are left out because they were observed at the same time.
pub fn Slopes.same_time_pairs(self) -> Int {
  size = i128(@series.points.size)
  Int(size * (size - 1) / 2) - @count()
}
