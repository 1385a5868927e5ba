// The pairs of observations that have one slope.
//
// Two observations have that slope exactly when they lie on one line of it, at different times. A
// million can lie on one line, so their pairs are never stored. Each observation just has a fan,
// which says where the later ones on its line are.

part proofs/slope_pairs

import ./series { Series, end_of_time, max_observations }
import ./slope { Observation, Slope }
import ./sweep { is_by_line, line_up }

// Two observations at different times.
pub data Pair { earlier: Observation, later: Observation }

// The pairs that the copies of one observation make with each of the points in `start..end`.
data Fan { earlier: Observation, copies: u32, start: u32, end: u32 } where 0 < copies <= start < end

fn Fan.count(self) -> Int {
  claim result == @size() and result > 0
  claim never panics

  Int(@copies) * (@end - @start)
}

// The copies of a pair come together, since they're all at one place in the order of pairs.
fn Fan.pair(self, points: [Observation], at: Int) -> Pair {
  proved require @end <= points.size, 0 <= at < @count()
  claim result == @pairs(points)[at]

  Pair { earlier: @earlier, later: points[@start + at / @copies] }
}

// Every pair that has some slope. It takes memory in proportion to the observations.
pub type SlopePairs { points: List<Observation>, fans: List<Fan>, total: Int }
  claim are_within(@fans, @points) and @total == listed(@fans, @points).size

// All the pairs, in the order that they're given.
pub spec fn SlopePairs.all(self) -> [Pair] { listed(@fans, @points) }

// The two are on one line of the slope, in this order.
pub spec fn is_partner(earlier: Observation, later: Observation, slope: Slope) -> Bool {
  earlier.time < later.time and slope.height_of(earlier) == slope.height_of(later)
}

// The number of times that the points make this pair, or 0 if it has another slope.
pub spec fn copies_of(pair: Pair, points: [Observation], slope: Slope) -> Int {
  if not is_partner(pair.earlier, pair.later, slope) { return 0 }
  points.count_of(pair.earlier) * points.count_of(pair.later)
}

pub spec fn are_pairs_of(pairs: [Pair], points: [Observation], slope: Slope) -> Bool {
  every pair: Pair { pairs.count_of(pair) == copies_of(pair, points, slope) }
}

pub spec fn place_of(pair: Pair) -> (Int, Int, Int) {
  (pair.earlier.time, pair.earlier.price, pair.later.time)
}

pub spec fn is_in_order(pairs: [Pair]) -> Bool {
  every j in 0..pairs.size {
    every i in 0..j { place_of(pairs[i]) <= place_of(pairs[j]) }
  }
}

pub fn pairs_of(series: Series, slope: Slope) -> SlopePairs {
  require series.points.size > 0, slope.run > 0
  claim are_pairs_of(result.all(), series.quotes, slope) and is_in_order(result.all())
  claim terminates
  claim never panics except ["deep recursion"]

  points = line_up(series, slope)
  var fans = find_fans(points, slope)
  spec found = fans
  fans.sort_with((a, b) => is_before(a.earlier, b.earlier))
  proof fans_in_any_order(found, fans, points, slope)
  proof fans_list_each_pair(fans, points, series.quotes, slope)
  proof sorted_fans_are_in_order(fans, points, slope)
  proof listed_size(fans, points)

  // There are at most half as many pairs as the square of the points, so their total fits an Int.
  proof permutation_sum(fans, found, fan => fan.size())
  prove points.size * points.size <= max_observations * max_observations
  prove fans.sum(fan => fan.size()) <= Int.max_value()
  proof sum_same(fans, fan => fan.size(), Fan.count)
  SlopePairs { total: fans.sum(Fan.count), points, fans }
}

// Returns the number of pairs, without going through them.
pub fn SlopePairs.count(self) -> Int {
  claim result == @all().size

  @total
}

// Goes through the pairs in order of the earlier observation's time, then its price, then the later
// observation's time. Each is made as it's asked for.
pub fn SlopePairs.iter(self) -> PairIter {
  claim result.remaining() == @all()

  PairIter { points: @points, fans: @fans, given: 0 }
}

// `given` is the number of the first fan's pairs that it has given.
pub type PairIter { points: [Observation], fans: [Fan], given: Int }
  claim are_within(@fans, @points)
  claim @given == 0 or (@fans.size > 0 and 0 < @given < @fans[0].size())

pub spec fn PairIter.remaining(self) -> [Pair] {
  all = listed(@fans, @points)
  if 0 <= @given <= all.size { all[@given..] } else { [] }
}

pub PairIter is Iterator {
  fn next(edit self) -> Pair? {
    claim if result is some(pair) {
      (old self).remaining() == [pair] + @remaining()
    } else {
      (old self).remaining().is_empty() and @remaining().is_empty()
    }

    claim never panics

    fan = try @fans.first()
    proof first_fan_is_listed(@fans, @points)
    pair = fan.pair(@points, @given)
    if @given + 1 < fan.count() {
      @given += 1
    } else {
      self = PairIter { points: @points, fans: @fans[1..], given: 0 }
    }

    pair
  }
}

// Returns a fan for each distinct point that has a later one on its line.
fn find_fans(points: [Observation], slope: Slope) -> List<Fan> {
  proved require is_by_line(points, slope), slope.run > 0, points.size <= max_observations
  claim are_fans(result, points, points.size, slope)
  claim 2 * result.sum(fan => fan.size()) <= points.size * points.size

  var fans = List<Fan>(), at = 0, end = 0
  while at < points.size {
    invariant 0 <= at <= end <= points.size and is_boundary(points, at)
    invariant is_line(points, at, end, slope)
    invariant are_fans(fans, points, at, slope)
    invariant 2 * fans.sum(fan => fan.size()) <= at * (2 * points.size - at)

    if at == end { end = end_of_line(points, at, slope) }

    // On one line, the points that share a time are copies.
    start = end_of_time(points[..end], at)
    spec before = fans
    proof copies_are_together(points, at, start, end, slope)
    if start < end {
      fans.push(Fan {
        earlier: points[at],
        copies: u32(start - at),
        start: u32(start),
        end: u32(end),
      })
    }

    proof point_is_done(fans, before, points, at, start, end, slope)
    at = start
  }

  fans
}

// Returns the position of the first point after `start` that's on another line.
fn end_of_line(points: [Observation], start: Int, slope: Slope) -> Int {
  proved require 0 <= start < points.size, slope.run > 0
  claim start < result <= points.size and is_line(points, start, result, slope)

  var end = start + 1
  while end < points.size and share_line(points[start], points[end], slope) { end += 1 }
  end
}

fn share_line(a: Observation, b: Observation, slope: Slope) -> Bool {
  proved require slope.run > 0
  claim result == (slope.height_of(a) == slope.height_of(b))

  if a.time == b.time { return a.price == b.price }

  theirs = Slope.between(a, b)
  not theirs.is_below(slope) and not slope.is_below(theirs)
}

fn is_before(a: Observation, b: Observation) -> Bool {
  a.time < b.time or (a.time == b.time and a.price < b.price)
}
