// Counts the slopes on each side of an answer, with a Fenwick tree. It reads the caller's own
// observations, and shares no code with the package.

import medianslope { Fraction, Observation }

pub fn same_time_pairs(points: [Observation]) -> Int {
  var per_time = Map<Int, Int>()
  for point in points { per_time.increment(point.time) }
  per_time.values().sum(count => count * (count - 1) / 2)
}

// `count` is the number of slopes.
pub fn has_rank(points: [Observation], count: Int, slope: Fraction, rank: Int) -> Bool {
  (rise, run) = parts_of(slope)
  count_below(points, rise, run) <= rank < count - count_above(points, rise, run)
}

// Counts the slopes that are neither below nor above this one, out of `count`.
pub fn count_equal(points: [Observation], count: Int, slope: Fraction) -> Int {
  (rise, run) = parts_of(slope)
  count - count_below(points, rise, run) - count_above(points, rise, run)
}

// Returns a slope's rise and its run.
pub fn parts_of(slope: Fraction) -> (i128, i128) {
  rise = slope.numerator.to_i128() else panic("two prices differ by less than 2^64")
  run = slope.denominator.to_i128() else panic("two times differ by less than 2^64")
  (rise, run)
}

pub fn count_above(points: [Observation], rise: i128, run: i128) -> Int {
  count_below(upside_down(points), -rise, run)
}

pub fn upside_down(points: [Observation]) -> List<Observation> {
  points.map(point => Observation { ..point, price: -point.price })
}

// Counts the pairs whose later point is lower, once the trend rise / run is taken out.
pub fn count_below(points: [Observation], rise: i128, run: i128) -> Int {
  by_time = points.sorted_by(point => (point.time, point.price))
  residuals = List.filled_by(by_time.size, at => {
    (i128(by_time[at].price) * run - i128(by_time[at].time) * rise, at)
  })

  // The tree counts the points that have been seen, by their place from the end.
  var tree = List.filled(points.size + 1, 0), count = 0
  for (_, at) in residuals.sorted() {
    var node = points.size - at
    while node > 0 {
      count += tree[node]
      node -= node & -node
    }

    node = points.size - at
    while node < tree.size {
      tree[node] += 1
      node += node & -node
    }
  }

  count
}
