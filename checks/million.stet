// Checks answers for a million observations, whose pairs are too many for the plain version.

import medianslope { Fraction, Observation, Slopes }
import ../bench/markets { Market }
import ./recount { has_rank, same_time_pairs }

fn main() -> u8 {
  for market in Market.all {
    if fault_in(market.observations(1_000_000)) is some(fault) {
      Console.print("{market.name}: {fault}")
      return 1
    }
  }

  0
}

fn fault_in(points: [Observation]) -> Text? {
  slopes = Slopes.new(points)
  same_time = same_time_pairs(points)
  count = points.size * (points.size - 1) / 2 - same_time
  if slopes.same_time_pairs() != same_time or slopes.count() != count { return "a wrong count" }

  var found = List<Fraction>()
  for rank in [(count - 1) / 2, count / 2, 0, count / 10, count / 4, count - count / 4, count - 1] {
    slope = slopes.at_rank(rank, seed: rank) else return "no slope at rank {rank}"
    if not has_rank(points, count, slope, rank) { return "{slope} doesn't have rank {rank}" }
    found.push(slope)
  }

  median = slopes.median() else return "no median"
  if is_mean(median, found[0], found[1]) { none } else { "{median} isn't the median" }
}

fn is_mean(mean: Fraction, a: Fraction, b: Fraction) -> Bool {
  sum = a.numerator.mul(b.denominator).add(b.numerator.mul(a.denominator))
  sum.mul(mean.denominator) == mean.numerator.mul(a.denominator).mul(b.denominator).mul_int(2)
}
