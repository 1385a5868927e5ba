// The package's promises, stated about the caller's own observations. Users can't import this.

part proofs/laws

import ./engine/pairs { count_across, count_pairs }
import ./engine/slope { has_slope, share_time }
import ./medianslope { Fraction, Observation, Slopes }

// The number of slopes that are below rise / run, where run is positive.
spec fn slopes_below(points: [Observation], rise: Int, run: Int) -> Int {
  points.sum(a => points.count(b => {
    a.time < b.time and (b.price - a.price) * run < rise * (b.time - a.time)
  }))
}

spec fn slopes_up_to(points: [Observation], rise: Int, run: Int) -> Int {
  points.sum(a => points.count(b => {
    a.time < b.time and (b.price - a.price) * run <= rise * (b.time - a.time)
  }))
}

// Only one value has a given rank, and the seed has no say in which.
pub fn slope_at(points: [Observation], rank: Int, seed: Int) -> Fraction? {
  tested claim if result is some(slope) {
    (rise, run) = (slope.numerator.value(), slope.denominator.value())
    run > 0 and slopes_below(points, rise, run) <= rank < slopes_up_to(points, rise, run)
  }

  Slopes.new(points).at_rank(rank, seed)
}

// Returns the number of slopes, and of pairs that are left out.
pub fn pair_counts(points: [Observation]) -> (Int, Int) {
  claim result.0 == points.sum(a => points.count(b => a.time < b.time))
  claim 2 * result.1 == points.sum(a => points.count(b => a.time == b.time)) - points.size
  claim result.0 + result.1 == points.size * (points.size - 1) / 2

  slopes = Slopes.new(points)
  proof slopes_are_counted(slopes.observations(), points)
  proof the_rest_share_a_time(slopes.observations(), points)
  (slopes.count(), slopes.same_time_pairs())
}
