// Checks answers for a million observations, whose pairs are too many for the plain version. It
// counts the slopes on each side of an answer in another way, with a Fenwick tree.

import medianslope { Fraction, Observation, Slopes }
import ../bench/markets { Market }

fn main() -> u8 {
  for market in Market.all {
    if fault_in(market.observations(1_000_000)) is some(fault) {
      Console.print("{market.name}: {fault}")
      return 1
    }
  }

  0
}

fn fault_in(points: [Observation]) -> Text? {
  slopes = Slopes.new(points)
  same_time = same_time_pairs(points)
  count = points.size * (points.size - 1) / 2 - same_time
  if slopes.same_time_pairs() != same_time or slopes.count() != count { return "a wrong count" }

  var found = List<Fraction>()
  for rank in [(count - 1) / 2, count / 2, 0, count / 10, count / 4, count - count / 4, count - 1] {
    slope = slopes.at_rank(rank, seed: rank) else return "no slope at rank {rank}"
    if not has_rank(points, count, slope, rank) { return "{slope} doesn't have rank {rank}" }
    found.push(slope)
  }

  median = slopes.median() else return "no median"
  if is_mean(median, found[0], found[1]) { none } else { "{median} isn't the median" }
}

fn same_time_pairs(points: [Observation]) -> Int {
  var per_time = Map<Int, Int>()
  for point in points { per_time.increment(point.time) }
  per_time.values().sum(count => count * (count - 1) / 2)
}

fn has_rank(points: [Observation], count: Int, slope: Fraction, rank: Int) -> Bool {
  rise = slope.numerator.to_int() else panic("these markets' prices differ by less than 2^63")
  run = slope.denominator.to_int() else panic("these markets' times differ by less than 2^63")
  upside_down = points.map(point => Observation { ..point, price: -point.price })
  count_below(points, rise, run) <= rank < count - count_below(upside_down, -rise, run)
}

// Counts the pairs whose later point is lower, once the trend rise / run is taken out.
fn count_below(points: [Observation], rise: Int, run: Int) -> Int {
  by_time = points.sorted_by(point => (point.time, point.price))
  residuals = List.filled_by(by_time.size, at => {
    (i128(by_time[at].price) * run - i128(by_time[at].time) * rise, at)
  })

  // The tree counts the points that have been seen, by their place from the end.
  var tree = List.filled(points.size + 1, 0), count = 0
  for (_, at) in residuals.sorted() {
    var node = points.size - at
    while node > 0 {
      count += tree[node]
      node -= node & -node
    }

    node = points.size - at
    while node < tree.size {
      tree[node] += 1
      node += node & -node
    }
  }

  count
}

fn is_mean(mean: Fraction, a: Fraction, b: Fraction) -> Bool {
  sum = a.numerator.mul(b.denominator).add(b.numerator.mul(a.denominator))
  sum.mul(mean.denominator) == mean.numerator.mul(a.denominator).mul(b.denominator).mul_int(2)
}
