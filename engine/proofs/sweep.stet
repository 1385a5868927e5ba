// The terms and lemmas of the proof that a sweep ranks each trial, and samples only what it
// crosses.

part of sweep

spec fn is_level(slope: Slope, a: Observation, b: Observation) -> Bool {
  slope.height_of(a) == slope.height_of(b)
}

// Two points of one height are in this order. Those of one time always go by price.
spec fn is_in_tie_order(a: Observation, b: Observation, is_forward: Bool) -> Bool {
  if a.time == b.time { a.price <= b.price } else { (a.time < b.time) == is_forward }
}

spec fn precedes(a: Observation, b: Observation, slope: Slope, is_forward: Bool) -> Bool {
  slope.height_of(a) < slope.height_of(b)
    or (is_level(slope, a, b) and is_in_tie_order(a, b, is_forward))
}

spec fn is_lined_up(points: [Observation], slope: Slope, is_forward: Bool) -> Bool {
  opaque

  every j in 0..points.size {
    every i in 0..j { precedes(points[i], points[j], slope, is_forward) }
  }
}

spec fn is_tie(points: [Observation], slope: Slope) -> Bool {
  every point in points { is_level(slope, point, points[0]) }
}

spec fn is_monotonic(points: [Observation], is_forward: Bool) -> Bool {
  every j in 0..points.size {
    every i in 0..j { is_in_tie_order(points[i], points[j], is_forward) }
  }
}

// A sort under `slope` reverses this pair. If `only` is given, that has to be the pair's own slope.
spec fn is_crossed(a: Observation, b: Observation, slope: Slope, only: Slope?) -> Bool {
  slope.height_of(a) > slope.height_of(b) and (only is none or only == slope_of(a, b))
}

spec fn crossings(points: [Observation], slope: Slope, only: Slope?) -> Int {
  opaque

  claim result >= 0

  count_pairs(points, (a, b) => is_crossed(a, b, slope, only))
}

spec fn level_slopes(points: [Observation], slope: Slope) -> Int {
  opaque

  claim result >= 0

  count_pairs(points, (a, b) => has_slope(a, b) and is_level(slope, a, b))
}

// Each slope that's been added is that of a different pair which a sort of `points` reverses.
spec fn has_sampled(sample: [Slope], was: [Slope], points: [Observation], slope: Slope) -> Bool {
  opaque

  was.is_prefix_of(sample) and every found: Slope {
    sample.count_of(found) <= was.count_of(found) + crossings(points, slope, found)
  }
}

// The same, for a sort that has only got as far as `points`.
spec fn has_sampled_some(
  sample: [Slope],
  was: [Slope],
  points: [Observation],
  before: [Observation],
  slope: Slope,
) -> Bool {
  opaque

  was.is_prefix_of(sample) and every found: Slope {
    sample.count_of(found) + crossings(points, slope, found)
      <= was.count_of(found) + crossings(before, slope, found)
  }
}

// Sampling at the start

spec fn point_at(points: [Observation], at: Int) -> Observation {
  points.get(at) else Observation { time: 0, price: 0 }
}

spec fn slope_at(points: [Observation], pair: Positions) -> Slope {
  slope_of(point_at(points, pair.0), point_at(points, pair.1))
}

spec fn slopes_at(points: [Observation], picked: [Positions]) -> [Slope] {
  picked.map(pair => slope_at(points, pair))
}

spec fn is_slope(points: [Observation], pair: Positions) -> Bool {
  pair.0 < points.size and pair.1 < points.size and has_slope(points[pair.0], points[pair.1])
}

spec fn are_slopes(points: [Observation], picked: [Positions]) -> Bool {
  every pair in picked { is_slope(points, pair) }
}

// The number of other points that make this slope with `point`.
spec fn partners(point: Observation, others: [Observation], slope: Slope) -> Int {
  others.count(other => has_slope(point, other) and slope_of(point, other) == slope)
}

proof fn partners_only_grow(points: [Observation], at: Int, start: Int, done: Int, end: Int) {
  require 0 <= at < start <= done <= end <= points.size
  claim every slope: Slope {
    partners(points[at], points[start..done], slope)
      <= partners(points[at], points[start..end], slope)
  }
}

proof fn one_more_partner(
  points: [Observation],
  picked: [Positions],
  at: Int,
  start: Int,
  done: Int,
  other: Int,
) {
  require 0 <= at < start <= done <= other < points.size <= max_observations,
    has_slope(points[at], points[other])

  spec found = slope_of(points[at], points[other])
  claim identical(
    slopes_at(points, picked + [(u32(at), u32(other))]),
    slopes_at(points, picked) + [found],
  )
  claim every slope: Slope {
    partners(points[at], points[start..done], slope) + Int(slope == found)
      <= partners(points[at], points[start..other + 1], slope)
  }
}

proof fn first_point_is_done(points: [Observation], at: Int, later: Int) {
  require 0 <= at < later <= points.size
  claim every slope: Slope {
    partners(points[at], points[later..], slope) + pairs_with(points[at + 1..], slope)
      <= pairs_with(points[at..], slope)
  }
}

proof fn starts_lined_up(quotes: [Observation]) {
  require is_sorted(quotes)
  claim is_lined_up(quotes, straight_down, true)
  claim count_below(all_slopes(quotes), straight_down) == 0
    and count_up_to(all_slopes(quotes), straight_down) == 0

  ranks.slopes_are_finite(quotes)
}

proof fn straight_down_is_by_time(order: [Observation]) {
  require is_lined_up(order, straight_down, true) or is_lined_up(order, straight_down, false)
  claim is_sorted(order)
}

// Ties

// The spans are in order, each is a tie, and they hold every two neighbors that are level. The
// points start at `first`.
spec fn lists_ties(ties: [Span], points: [Observation], first: Int, slope: Slope) -> Bool {
  opaque

  (every tie in ties { is_tie_at(tie, points, first, slope) })
    and (every j in 0..ties.size {
      every i in 0..j { ties[i].end <= ties[j].start }
    })
    and every at in 1..points.size {
      not is_level(slope, points[at - 1], points[at]) or is_inside(ties, first + at)
    }
}

spec fn is_tie_at(tie: Span, points: [Observation], first: Int, slope: Slope) -> Bool {
  first <= tie.start < tie.end <= first + points.size
    and every at in tie.start - first..tie.end - first {
      is_level(slope, points[at], points[tie.start - first])
    }
}

spec fn is_inside(ties: [Span], at: Int) -> Bool {
  any tie in ties { tie.start < at < tie.end }
}

spec fn adds_ties(
  ties: [Span],
  was: [Span],
  points: [Observation],
  first: Int,
  slope: Slope,
) -> Bool {
  opaque

  was.is_prefix_of(ties) and lists_ties(ties[was.size..], points, first, slope)
}

// The first `done` ties go in the given direction, and the rest of `order` is as it was.
spec fn has_left(
  order: [Observation],
  was: [Observation],
  ties: [Span],
  done: Int,
  slope: Slope,
  is_forward: Bool,
) -> Bool {
  order.size == was.size
    and 0 <= done <= ties.size
    and (every at in 0..order.size { is_level(slope, order[at], was[at]) })
    and (every at in 0..order.size {
      (done > 0 and at < ties[done - 1].end) or order[at] == was[at]
    })
    and every k in 0..done {
      every at in 1..order.size {
        not (ties[k].start < at < ties[k].end)
          or is_in_tie_order(order[at - 1], order[at], is_forward)
      }
    }
}

proof fn tie_turns(tied: [Observation], was: [Observation], slope: Slope, is_forward: Bool) {
  require slope.is_trial(),
    was.size > 0,
    is_tie(was, slope),
    is_lined_up(was, slope, not is_forward)
  require identical(tied, was.reversed()), has_slope(was[0], was[was.size - 1])
  claim is_tie(tied, slope) and is_lined_up(tied, slope, is_forward)
}

proof fn tie_is_left(
  order: [Observation],
  before: [Observation],
  was: [Observation],
  ties: [Span],
  done: Int,
  slope: Slope,
  is_forward: Bool,
) {
  require has_left(before, was, ties, done, slope, is_forward),
    done < ties.size,
    lists_ties(ties, was, 0, slope)

  spec tie = ties[done]

  require counting.is_reordered(order, before, tie.start, tie.end),
    is_lined_up(order[tie.start..tie.end], slope, is_forward)

  claim has_left(order, was, ties, done + 1, slope, is_forward)

  tied = order[tie.start..tie.end]
  prove is_tie_at(tie, was, 0, slope) and every k in 0..done { ties[k].end <= tie.start }
  height = slope.height_of(was[tie.start])
  permutation_all(tied, before[tie.start..tie.end], point => slope.height_of(point) == height)
  prove every at in tie.start + 1..tie.end { is_in_tie_order(order[at - 1], order[at], is_forward) }
}

proof fn all_ties_are_left(
  order: [Observation],
  was: [Observation],
  ties: [Span],
  slope: Slope,
  is_forward: Bool,
) {
  require has_left(order, was, ties, ties.size, slope, is_forward), slope.is_trial()
  require is_lined_up(was, slope, true) or is_lined_up(was, slope, false)
  require lists_ties(ties, was, 0, slope) or (ties.is_empty() and slope.run == 0)
  claim is_lined_up(order, slope, is_forward)

  prove every at in 1..order.size { precedes(order[at - 1], order[at], slope, is_forward) } by {
    prove precedes(was[at - 1], was[at], slope, true)
      or precedes(was[at - 1], was[at], slope, false)
  }
}

proof fn other_times_are_slopes(points: [Observation], at: Int, others: Int) {
  require 0 <= others <= at < points.size,
    every k in 0..at { has_slope(points[k], points[at]) == (k < others) }
  claim count_pairs(points[..at + 1], has_slope) == count_pairs(points[..at], has_slope) + others
}

// A move

spec fn is_move(from: Slope, to: Slope, is_upward: Bool) -> Bool {
  from.is_trial()
    and to.is_trial()
    and if is_upward { from.lies_below(to) } else { to.lies_below(from) }
}

// This is why the search works: a sort reverses just the pairs whose slopes the trial has crossed.
proof fn pair_moves(a: Observation, b: Observation, from: Slope, to: Slope, is_upward: Bool) {
  require is_move(from, to, is_upward), precedes(a, b, from, not is_upward)
  claim is_crossed(a, b, to, none) == (has_slope(a, b) and is_between(slope_of(a, b), from, to))
  claim not is_level(to, a, b) or is_in_tie_order(a, b, is_upward)

  heights_give_side(a, b, from)
  heights_give_side(a, b, to)
}

proof fn move_can_start(
  order: [Observation],
  was: [Observation],
  bounds: Bounds,
  from: Slope,
  ruler: Ruler,
  is_upward: Bool,
) {
  require is_move(from, ruler.slope, is_upward),
    is_lined_up(order, from, not is_upward),
    is_permutation(order, was)
  require every point in was { bounds.has(point) }, order.size <= max_observations
  require every point: Observation { not bounds.has(point) or ruler.reaches(point) }
  claim can_sort(order, ruler, ruler.bits, is_upward) and every point in order { bounds.has(point) }

  prove every j in 0..order.size {
    every i in 0..j {
      not is_level(ruler.slope, order[i], order[j])
        or is_in_tie_order(order[i], order[j], is_upward)
    }
  } by {
    pair_moves(order[i], order[j], from, ruler.slope, is_upward)
  }

  prove every j in 0..order.size {
    every i in 0..j {
      not is_crossed(order[i], order[j], ruler.slope, none) or has_slope(order[i], order[j])
    }
  } by {
    pair_moves(order[i], order[j], from, ruler.slope, is_upward)
  }
}

// Each pair of `order` is reversed just if its slope is between the two trials.
spec fn crosses_between(order: [Observation], from: Slope, to: Slope) -> Bool {
  every j in 0..order.size {
    every i in 0..j {
      is_crossed(order[i], order[j], to, none) == has_slope_between(order[i], order[j], from, to)
    }
  }
}

spec fn has_slope_between(a: Observation, b: Observation, from: Slope, to: Slope) -> Bool {
  has_slope(a, b) and is_between(slope_of(a, b), from, to)
}

proof fn crossings_are_between(
  quotes: [Observation],
  order: [Observation],
  from: Slope,
  to: Slope,
  is_upward: Bool,
) {
  require is_move(from, to, is_upward),
    is_lined_up(order, from, not is_upward),
    is_permutation(order, quotes)
  claim crossings(order, to, none) == count_between(all_slopes(quotes), from, to)
  claim every found: Slope {
    crossings(order, to, found) <= copies_between(all_slopes(quotes), found, from, to)
  }

  prove every j in 0..order.size {
    every i in 0..j {
      is_crossed(order[i], order[j], to, none) == has_slope_between(order[i], order[j], from, to)
    }
  } by {
    pair_moves(order[i], order[j], from, to, is_upward)
  }

  all_crossings(quotes, order, from, to)
  prove every found: Slope {
    crossings(order, to, found) <= copies_between(all_slopes(quotes), found, from, to)
  } by {
    crossings_of_one_slope(quotes, order, from, to, found)
  }
}

proof fn all_crossings(quotes: [Observation], order: [Observation], from: Slope, to: Slope) {
  require crosses_between(order, from, to), is_permutation(order, quotes)
  claim crossings(order, to, none) == count_between(all_slopes(quotes), from, to)

  crossings_are_pairs_between(order, from, to, none)
  pairs_between_are_slopes(quotes, order, from, to)
}

spec fn pairs_between(order: [Observation], from: Slope, to: Slope) -> Int {
  count_pairs(order, (a, b) => has_slope_between(a, b, from, to))
}

proof fn crossings_are_pairs_between(order: [Observation], from: Slope, to: Slope, only: Slope?) {
  require crosses_between(order, from, to), only is none
  claim crossings(order, to, only) == pairs_between(order, from, to)

  counting.alike(
    order,
    (a, b) => is_crossed(a, b, to, only),
    order,
    (a, b) => has_slope_between(a, b, from, to),
  )
}

proof fn pairs_between_are_slopes(
  quotes: [Observation],
  order: [Observation],
  from: Slope,
  to: Slope,
) {
  require is_permutation(order, quotes)
  claim pairs_between(order, from, to) == count_between(all_slopes(quotes), from, to)

  ranks.in_any_order(
    quotes,
    order,
    found => is_between(found, from, to),
    (a, b) => has_slope_between(a, b, from, to),
  )
}

proof fn crossings_of_one_slope(
  quotes: [Observation],
  order: [Observation],
  from: Slope,
  to: Slope,
  found: Slope,
) {
  require crosses_between(order, from, to), is_permutation(order, quotes)
  claim crossings(order, to, found) <= copies_between(all_slopes(quotes), found, from, to)

  only: Slope? = found
  if is_between(found, from, to) {
    ranks.copies_in_any_order(quotes, order, found)
    counting.alike(
      order,
      (a, b) => is_crossed(a, b, to, only),
      order,
      (a, b) => has_slope(a, b) and slope_of(a, b) == found,
    )
  } else {
    counting.none_pass(order, (a, b) => is_crossed(a, b, to, only))
  }
}

proof fn pairs_fit(quotes: [Observation]) {
  require quotes.size <= max_observations
  claim all_slopes(quotes).size <= Int.max_value()

  ranks.slopes_are_finite(quotes)
}

proof fn move_is_ranked(
  quotes: [Observation],
  order: [Observation],
  from: Slope,
  to: Slope,
  is_upward: Bool,
) {
  require is_move(from, to, is_upward), is_permutation(order, quotes)

  spec slopes = all_slopes(quotes)
  claim count_up_to(slopes, to) == count_below(slopes, to) + level_slopes(order, to)
  claim if is_upward {
    count_below(slopes, to) == count_up_to(slopes, from) + count_between(slopes, from, to)
  } else {
    count_up_to(slopes, to) == count_below(slopes, from) - count_between(slopes, from, to)
  }

  ranks.slopes_are_finite(quotes)
  if is_upward {
    ranks.ranks_between(slopes, from, to)
  } else {
    ranks.ranks_between(slopes, to, from)
  }

  level_pairs_are_equal(quotes, order, to)
}

proof fn level_pairs_are_equal(quotes: [Observation], order: [Observation], trial: Slope) {
  require is_permutation(order, quotes)
  claim count_up_to(all_slopes(quotes), trial)
    == count_below(all_slopes(quotes), trial) + level_slopes(order, trial)

  ranks.ranks_of_equals(all_slopes(quotes), trial)
  ranks.in_any_order(
    quotes,
    order,
    other => not other.lies_below(trial) and not trial.lies_below(other),
    (a, b) => has_slope(a, b) and is_level(trial, a, b),
  )
}
