// The terms and lemmas of the proof that a selection finds the right item.

part of selection

// These two are all that the proof needs to know of an order. Each type has to meet them.
proof fn never_precedes_both_ways<T: Ranked>(a: T, b: T) {
  claim not (a.precedes(b) and b.precedes(a))
}

proof fn order_is_total<T: Ranked>(low: T, high: T, other: T) {
  require low.is_comparable(), high.is_comparable(), other.is_comparable()
  claim not low.precedes(high) or low.precedes(other) or other.precedes(high)
}

spec fn goes_first<T: Ranked>(item: T, pivot: T, or_equal: Bool) -> Bool {
  if or_equal { not pivot.precedes(item) } else { item.precedes(pivot) }
}

spec fn is_partitioned<T: Ranked>(items: [T], cut: Int, pivot: T, or_equal: Bool) -> Bool {
  0 <= cut <= items.size
    and every k in 0..items.size { goes_first(items[k], pivot, or_equal) == (k < cut) }
}

spec fn has_none_before<T: Ranked>(items: [T], pivot: T) -> Bool {
  every item in items { not item.precedes(pivot) }
}

// Each item's places among `all` are its places in the part, and `start` more.
spec fn has_places_from<T: Ranked>(part: [T], start: Int, all: [T]) -> Bool {
  every item in part {
    count_before(all, item) == start + count_before(part, item)
      and count_not_after(all, item) == start + count_not_after(part, item)
  }
}

proof fn sorting_gives_place<T: Ranked>(items: [T], unsorted: [T], place: Int) {
  require 0 <= place < items.size, is_permutation(items, unsorted), are_comparable(unsorted)
  require items.sorted((a, b) => a.precedes(b))
  claim has_place(unsorted, items[place], place) and unsorted.has(items[place])

  found = items[place]
  never_precedes_both_ways(found, found)
}

proof fn parts_keep_places<T: Ranked>(
  part: [T],
  was: [T],
  cut: Int,
  start: Int,
  all: [T],
  pivot: T,
  or_equal: Bool,
) {
  require is_permutation(part, was), has_places_from(was, start, all)
  require are_comparable(part), part.has(pivot), is_partitioned(part, cut, pivot, or_equal)
  claim has_places_from(part[..cut], start, all) and has_places_from(part[cut..], start + cut, all)
  claim if or_equal { cut > 0 } else { cut < part.size }

  (low, high) = (part[..cut], part[cut..])
  never_precedes_both_ways(pivot, pivot)
  permutation_has_same_items(part, was)
  prove has_places_from(part, start, all)
  prove every a in low {
    every b in high { a.precedes(b) and not b.precedes(a) }
  } by {
    order_is_total(a, pivot, b)
    order_is_total(pivot, b, a)
    never_precedes_both_ways(a, b)
  }

  prove identical(part, low + high)
  prove every item in low {
    count_before(high, item) == 0 and count_not_after(high, item) == 0
  }

  prove every item in high {
    count_before(low, item) == cut and count_not_after(low, item) == cut
  }
}

proof fn equals_share_places<T: Ranked>(part: [T], start: Int, all: [T], pivot: T) {
  require has_places_from(part, start, all), are_comparable(part), pivot.is_comparable()
  require has_none_before(part, pivot), every item in part { goes_first(item, pivot, true) }
  claim every item in part {
    count_before(all, item) == start and count_not_after(all, item) == start + part.size
  }

  prove every a in part {
    every b in part { not a.precedes(b) }
  } by {
    order_is_total(a, b, pivot)
  }
}
