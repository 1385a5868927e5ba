// The list of pairs that some fans stand for, and lemmas on it.

part of fans

// The pair of `earlier` with each partner in turn, `copies` times over.
spec fn spread(earlier: Observation, copies: u32, partners: [Observation]) -> [Pair] {
  claim result.size == copies * partners.size

  later = partners.last() else return []
  spread(earlier, copies, partners[..partners.size - 1])
    + List.filled(copies, Pair { earlier, later })
}

spec fn Fan.size(self) -> Int { @copies * (@end - @start) }

spec fn Fan.pairs(self, points: [Observation]) -> [Pair] {
  if @end <= points.size { spread(@earlier, @copies, points[@start..@end]) } else { [] }
}

spec fn listed(fans: [Fan], points: [Observation]) -> [Pair] {
  fans.flat_map(fan => fan.pairs(points))
}

spec fn are_within(fans: [Fan], points: [Observation]) -> Bool {
  every fan in fans { fan.end <= points.size }
}

proof fn spread_at(earlier: Observation, copies: u32, partners: [Observation], at: Int) {
  require copies > 0, 0 <= at < copies * partners.size
  decreases partners.size
  claim 0 <= at / copies < partners.size
  claim spread(earlier, copies, partners)[at] == Pair { earlier, later: partners[at / copies] }

  if at < copies * (partners.size - 1) {
    spread_at(earlier, copies, partners[..partners.size - 1], at)
  }
}

proof fn listed_size(fans: [Fan], points: [Observation]) {
  require are_within(fans, points)
  decreases fans.size
  claim listed(fans, points).size == fans.sum(fan => fan.size())

  if fans.size > 0 { listed_size(fans[..fans.size - 1], points) }
}

proof fn first_fan_is_listed(fans: [Fan], points: [Observation]) {
  require fans.size > 0
  claim listed(fans, points) == fans[0].pairs(points) + listed(fans[1..], points)

  flat_map_join(fans[..1], fans[1..], fan => fan.pairs(points))
}
