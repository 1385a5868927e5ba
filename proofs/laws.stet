// Ties the laws' counts, which take each observation with each, to the engine's.

part of laws

spec fn is_earlier(a: Observation, b: Observation) -> Bool { a.time < b.time }

proof fn slopes_are_counted(quotes: [Observation], points: [Observation]) {
  require is_permutation(quotes, points)
  claim count_pairs(quotes, has_slope) == points.sum(a => points.count(b => a.time < b.time))

  prove count_across(points, points, is_earlier)
      == points.sum(a => points.count(b => a.time < b.time)) by {
    pairs.by_columns(points, points, is_earlier)
  }

  prove count_across(points, points, is_earlier) == count_pairs(points, has_slope) by {
    pairs.both_ways(points, is_earlier)
    pairs.shared_out(points, has_slope, is_earlier, (a, b) => is_earlier(b, a))
  }

  pairs.symmetric(quotes, points, has_slope)
}

proof fn the_rest_share_a_time(quotes: [Observation], points: [Observation]) {
  require is_permutation(quotes, points)
  claim points.size * (points.size - 1) - 2 * count_pairs(quotes, has_slope)
    == points.sum(a => points.count(b => a.time == b.time)) - points.size

  prove count_across(points, points, share_time)
      == points.sum(a => points.count(b => a.time == b.time)) by {
    pairs.by_columns(points, points, share_time)
  }

  prove count_across(points, points, share_time)
      == 2 * count_pairs(points, share_time) + points.size by {
    pairs.twice(points, share_time)
    prove points.count(a => share_time(a, a)) == points.size
  }

  pairs.symmetric(quotes, points, has_slope)
  pairs.all_pass_one(points, has_slope, share_time)
}
