// The list of pairs that some fans stand for, and lemmas on it.

part of slope_pairs

// The pair of `earlier` with each partner in turn, `copies` times over.
spec fn spread(earlier: Observation, copies: u32, partners: [Observation]) -> [Pair] {
  claim result.size == copies * partners.size

  later = partners.last() else return []
  spread(earlier, copies, partners[..partners.size - 1])
    + List.filled(copies, Pair { earlier, later })
}

spec fn Fan.size(self) -> Int { @copies * (@end - @start) }

spec fn Fan.pairs(self, points: [Observation]) -> [Pair] {
  if @end <= points.size { spread(@earlier, @copies, points[@start..@end]) } else { [] }
}

spec fn listed(fans: [Fan], points: [Observation]) -> [Pair] {
  fans.flat_map(fan => fan.pairs(points))
}

spec fn are_within(fans: [Fan], points: [Observation]) -> Bool {
  every fan in fans { fan.end <= points.size }
}

proof fn listed_size(fans: [Fan], points: [Observation]) {
  require are_within(fans, points)
  decreases fans.size
  claim listed(fans, points).size == fans.sum(fan => fan.size())

  if fans.size > 0 { listed_size(fans[..fans.size - 1], points) }
}

proof fn first_fan_is_listed(fans: [Fan], points: [Observation]) {
  require fans.size > 0
  claim listed(fans, points) == fans[0].pairs(points) + listed(fans[1..], points)
}

// Finding the fans

// The points in `start..end` are the rest of one line, if there are any.
spec fn is_line(points: [Observation], start: Int, end: Int, slope: Slope) -> Bool {
  0 <= start <= end <= points.size
    and (every k in start..end { slope.height_of(points[k]) == slope.height_of(points[start]) })
    and (start == end
      or end == points.size
      or slope.height_of(points[end]) != slope.height_of(points[start]))
}

// No point has a copy on each side of `at`.
spec fn is_boundary(points: [Observation], at: Int) -> Bool {
  0 <= at <= points.size and every i in 0..at {
    every j in at..points.size { points[i] != points[j] }
  }
}

spec fn has_partner(point: Observation, points: [Observation], slope: Slope) -> Bool {
  any later in points { is_partner(point, later, slope) }
}

// It has every copy of its observation, and all of that one's partners.
spec fn is_fan(fan: Fan, points: [Observation], slope: Slope) -> Bool {
  fan.end <= points.size
    and fan.copies == points.count_of(fan.earlier)
    and every k in 0..points.size {
      is_partner(fan.earlier, points[k], slope) == (fan.start <= k < fan.end)
    }
}

// There's one fan for each distinct point before `done` that has a partner, and no other.
spec fn are_fans(fans: [Fan], points: [Observation], done: Int, slope: Slope) -> Bool {
  0 <= done <= points.size
    and (every fan in fans { is_fan(fan, points, slope) })
    and every point: Observation {
      fans.count(fan => fan.earlier == point)
        == Int(points[..done].has(point) and has_partner(point, points, slope))
    }
}

proof fn copies_are_together(points: [Observation], at: Int, start: Int, end: Int, slope: Slope) {
  require slope.run > 0, is_by_line(points, slope), is_boundary(points, at)
  require is_line(points, at, end, slope), at < start <= end
  require every k in at..start { points[k].time == points[at].time }
  require start == end or points[start].time != points[at].time
  claim every k in 0..points.size { (points[k] == points[at]) == (at <= k < start) }
  claim every k in 0..points.size {
    is_partner(points[at], points[k], slope) == (start <= k < end)
  }

  claim points.count_of(points[at]) == start - at
  claim is_boundary(points, start)

  // On one line, the points that share a time have one price.
  prove every k in at..start { points[k] == points[at] }
  prove points[at..start].count_of(points[at]) == start - at
}

proof fn point_is_done(
  fans: [Fan],
  before: [Fan],
  points: [Observation],
  at: Int,
  start: Int,
  end: Int,
  slope: Slope,
) {
  require 0 <= at < start <= end <= points.size, are_fans(before, points, at, slope)
  require every k in 0..points.size { (points[k] == points[at]) == (at <= k < start) }
  require every k in 0..points.size {
    is_partner(points[at], points[k], slope) == (start <= k < end)
  }

  require if start == end {
    fans == before
  } else {
    fans.last() is some(fan)
      and fans == before + [fan]
      and fan.earlier == points[at]
      and is_fan(fan, points, slope)
  }

  claim are_fans(fans, points, start, slope)

  prove start == end or is_partner(points[at], points[start], slope)
}

proof fn fans_in_any_order(fans: [Fan], order: [Fan], points: [Observation], slope: Slope) {
  require is_permutation(order, fans), are_fans(fans, points, points.size, slope)
  claim are_fans(order, points, points.size, slope)
}

// What they list

proof fn spread_count(earlier: Observation, copies: u32, partners: [Observation], pair: Pair) {
  decreases partners.size
  claim spread(earlier, copies, partners).count_of(pair)
    == if pair.earlier == earlier { copies * partners.count_of(pair.later) } else { 0 }

  if partners.size > 0 {
    spread_count(earlier, copies, partners[..partners.size - 1], pair)
  }
}

proof fn fan_count(fan: Fan, points: [Observation], slope: Slope, pair: Pair) {
  require is_fan(fan, points, slope)
  claim fan.pairs(points).count_of(pair)
    == if pair.earlier == fan.earlier { copies_of(pair, points, slope) } else { 0 }

  spread_count(fan.earlier, fan.copies, points[fan.start..fan.end], pair)
  if is_partner(fan.earlier, pair.later, slope) {
    prove points[..fan.start].count_of(pair.later) == 0
    prove points[fan.end..].count_of(pair.later) == 0
  }
}

proof fn listed_count(fans: [Fan], points: [Observation], slope: Slope, pair: Pair) {
  require every fan in fans { is_fan(fan, points, slope) }
  decreases fans.size
  claim listed(fans, points).count_of(pair)
    == fans.count(fan => fan.earlier == pair.earlier) * copies_of(pair, points, slope)

  if fans.last() is some(last) {
    listed_count(fans[..fans.size - 1], points, slope, pair)
    fan_count(last, points, slope, pair)
  }
}

proof fn fans_list_each_pair(
  fans: [Fan],
  points: [Observation],
  quotes: [Observation],
  slope: Slope,
) {
  require are_fans(fans, points, points.size, slope), is_permutation(points, quotes)
  claim are_pairs_of(listed(fans, points), quotes, slope)

  prove every pair: Pair {
    listed(fans, points).count_of(pair) == copies_of(pair, quotes, slope)
  } by {
    listed_count(fans, points, slope, pair)
  }
}

// Their order

proof fn spread_is_in_order(earlier: Observation, copies: u32, partners: [Observation]) {
  require every j in 0..partners.size {
    every i in 0..j { partners[i].time <= partners[j].time }
  }

  decreases partners.size
  claim is_in_order(spread(earlier, copies, partners))
  claim every pair in spread(earlier, copies, partners) {
    pair.earlier == earlier and partners.has(pair.later)
  }

  if partners.size > 0 {
    spread_is_in_order(earlier, copies, partners[..partners.size - 1])
  }
}

proof fn listed_is_in_order(fans: [Fan], points: [Observation], slope: Slope) {
  require is_by_line(points, slope), every fan in fans { is_fan(fan, points, slope) }
  require every j in 0..fans.size {
    every i in 0..j { is_before(fans[i].earlier, fans[j].earlier) }
  }

  decreases fans.size
  claim is_in_order(listed(fans, points))
  claim every pair in listed(fans, points) {
    any fan in fans { fan.earlier == pair.earlier }
  }

  if fans.last() is some(last) {
    listed_is_in_order(fans[..fans.size - 1], points, slope)
    spread_is_in_order(last.earlier, last.copies, points[last.start..last.end])
  }
}

proof fn sorted_fans_are_in_order(fans: [Fan], points: [Observation], slope: Slope) {
  require is_by_line(points, slope), are_fans(fans, points, points.size, slope)
  require fans.sorted((a, b) => is_before(a.earlier, b.earlier))
  claim is_in_order(listed(fans, points))

  listed_is_in_order(fans, points, slope)
}
