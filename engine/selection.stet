// Finds the slope of a rank in a list. The library's selection has no claim about order.

import random
import ./pairs
import ./ranks { are_finite, count_below, count_up_to, has_rank }
import ./slope { Slope, never_below_both_ways, order_is_total }

// The splits usually go over the list about three times in all. Past this many, what's left is
// sorted, since whoever knows the seed can make every pivot a poor one.
const max_passes = 16

// Returns the slope that would be at `place` if the list were sorted, and reorders the list.
internal fn select(edit slopes: [Slope], place: Int, edit rng: random.Rng) -> Slope {
  require 0 <= place < slopes.size
  proved require are_finite(slopes)
  claim is_permutation(slopes, old slopes) and slopes.has(result)
  claim has_rank(old slopes, result, place)

  var start = 0, end = slopes.size, looked_at = 0
  loop {
    invariant 0 <= start <= place < end <= slopes.size and is_permutation(slopes, old slopes)

    // The slopes that have been set aside are all below the part that's left, or all above it.
    invariant has_ranks_from(slopes[start..end], start, old slopes)

    // So the splits take linear time, with any slopes and any draws.
    invariant 0 <= looked_at <= (max_passes + 1) * slopes.size
    decreases end - start

    if looked_at > max_passes * slopes.size {
      spec unsorted = slopes[start..end]
      slopes[start..end].sort_with(Slope.is_below)
      proof sorting_gives_rank(slopes[start..end], unsorted, place - start)
      return slopes[place]
    }

    looked_at += end - start
    pivot = slopes[start + rng.below(end - start)]
    var lower = split(edit slopes, start, end, pivot, or_equal: false, proof_only(old slopes))

    // If it's the lowest, it goes first with all its equals, or a large tie would never shrink.
    if lower == start {
      lower = split(edit slopes, start, end, pivot, or_equal: true, proof_only(old slopes))
      if place < lower {
        proof equals_share_ranks(slopes[start..lower], start, old slopes, pivot)
        return slopes[place]
      }
    }

    if place < lower { end = lower } else { start = lower }
  }
}

// Moves the slopes of `start..end` that are below the pivot to its front, and returns where they
// end.
inline fn split(
  edit slopes: [Slope],
  start: Int,
  end: Int,
  pivot: Slope,
  or_equal: Bool,
  all: ProofOnly<[Slope]>,
) -> Int {
  proved require 0 <= start < end <= slopes.size, are_finite(slopes), slopes[start..end].has(pivot)
  proved require has_ranks_from(slopes[start..end], start, all)
  claim is_permutation(slopes, old slopes) and are_finite(slopes) and slopes[start..end].has(pivot)
  claim start <= result <= end and if or_equal { result > start } else { result < end }
  claim has_ranks_from(slopes[start..result], start, all)
    and has_ranks_from(slopes[result..end], result, all)
  claim every slope in slopes[start..result] { goes_first(slope, pivot, or_equal) }
  claim has_none_below(slopes[start..end], pivot) == has_none_below((old slopes)[start..end], pivot)
  claim if not or_equal and result == start { has_none_below(slopes[start..end], pivot) }

  cut = partition(edit slopes[start..end], pivot, or_equal)
  proof parts_keep_ranks(
    slopes[start..end],
    (old slopes)[start..end],
    cut,
    start,
    all,
    pivot,
    or_equal,
  )
  start + cut
}

inline fn partition(edit slopes: [Slope], pivot: Slope, or_equal: Bool) -> Int {
  proved require are_finite(slopes), pivot.run > 0
  claim is_permutation(slopes, old slopes) and is_partitioned(slopes, result, pivot, or_equal)

  var cut = 0
  for at in 0..slopes.size {
    invariant 0 <= cut <= at and is_permutation(slopes, old slopes) and are_finite(slopes)

    // Of those that it has looked at, the ones that go first are before the cut.
    invariant every k in 0..at { goes_first(slopes[k], pivot, or_equal) == (k < cut) }

    is_first = if or_equal { not pivot.is_below(slopes[at]) } else { slopes[at].is_below(pivot) }
    slopes.swap(cut, at)
    cut += Int(is_first)
  }

  cut
}

spec fn goes_first(slope: Slope, pivot: Slope, or_equal: Bool) -> Bool {
  if or_equal { not pivot.lies_below(slope) } else { slope.lies_below(pivot) }
}

spec fn is_partitioned(slopes: [Slope], cut: Int, pivot: Slope, or_equal: Bool) -> Bool {
  0 <= cut <= slopes.size
    and every k in 0..slopes.size { goes_first(slopes[k], pivot, or_equal) == (k < cut) }
}

spec fn has_none_below(slopes: [Slope], pivot: Slope) -> Bool {
  every slope in slopes { not slope.lies_below(pivot) }
}

// Each slope's ranks among `all` are its ranks in the part, and `start` more.
spec fn has_ranks_from(part: [Slope], start: Int, all: [Slope]) -> Bool {
  every slope in part {
    count_below(all, slope) == start + count_below(part, slope)
      and count_up_to(all, slope) == start + count_up_to(part, slope)
  }
}

proof fn sorting_gives_rank(slopes: [Slope], unsorted: [Slope], place: Int) {
  require 0 <= place < slopes.size, is_permutation(slopes, unsorted), are_finite(unsorted)
  require slopes.sorted(Slope.is_below)
  claim has_rank(unsorted, slopes[place], place) and unsorted.has(slopes[place])

  found = slopes[place]
  never_below_both_ways(found, found)
  prove count_below(slopes[place..], found) == 0
  prove count_up_to(slopes[..place + 1], found) == place + 1
  prove count_below(slopes, found) <= place
  prove count_up_to(slopes, found) > place
}

proof fn parts_keep_ranks(
  part: [Slope],
  was: [Slope],
  cut: Int,
  start: Int,
  all: [Slope],
  pivot: Slope,
  or_equal: Bool,
) {
  require is_permutation(part, was),
    has_ranks_from(was, start, all),
    are_finite(part),
    part.has(pivot)
  require is_partitioned(part, cut, pivot, or_equal)
  claim has_ranks_from(part[..cut], start, all) and has_ranks_from(part[cut..], start + cut, all)
  claim if or_equal { cut > 0 } else { cut < part.size }

  (low, high) = (part[..cut], part[cut..])
  never_below_both_ways(pivot, pivot)
  permutation_has_same_items(part, was)
  prove has_ranks_from(part, start, all)
  prove every a in low {
    every b in high { a.lies_below(b) and not b.lies_below(a) }
  } by {
    order_is_total(a, pivot, b)
    order_is_total(pivot, b, a)
    never_below_both_ways(a, b)
  }

  prove identical(part, low + high)
  prove every slope in low {
    count_below(high, slope) == 0 and count_up_to(high, slope) == 0
  }

  prove every slope in high {
    count_below(low, slope) == cut and count_up_to(low, slope) == cut
  }
}

proof fn equals_share_ranks(part: [Slope], start: Int, all: [Slope], pivot: Slope) {
  require has_ranks_from(part, start, all),
    are_finite(part),
    pivot.run > 0,
    has_none_below(part, pivot)
  require every slope in part { goes_first(slope, pivot, true) }
  claim every slope in part {
    count_below(all, slope) == start and count_up_to(all, slope) == start + part.size
  }

  prove every a in part {
    every b in part { not a.lies_below(b) }
  }
}
