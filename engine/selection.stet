// Finds the item of a rank in a list, by a quickselect. The thorough search uses it on slopes, and
// the trend line on big integers. The library's selection has no claim about order.

part proofs/selection

import big { Integer }
import random
import ./slope { Slope }

// A type whose values can be put in order, apart from any that aren't comparable.
pub trait Ranked {
  spec is_comparable(self) -> Bool
  spec precedes(self, other: Self) -> Bool
  comes_before(self, other: Self) -> Bool uses nothing
    claim if @is_comparable() and other.is_comparable() { result == @precedes(other) }
}

Slope is Ranked {
  spec fn is_comparable(self) -> Bool { @run > 0 }
  spec fn precedes(self, other: Slope) -> Bool { @lies_below(other) }
  fn comes_before(self, other: Slope) -> Bool { @is_below(other) }
}

Integer is Ranked {
  spec fn is_comparable(self) -> Bool { true }
  spec fn precedes(self, other: Integer) -> Bool { @value() < other.value() }
  fn comes_before(self, other: Integer) -> Bool { @compare(other) < 0 }
}

pub spec fn are_comparable<T: Ranked>(items: [T]) -> Bool {
  every item in items { item.is_comparable() }
}

pub spec fn count_before<T: Ranked>(items: [T], found: T) -> Int {
  items.count(item => item.precedes(found))
}

pub spec fn count_not_after<T: Ranked>(items: [T], found: T) -> Int {
  items.count(item => not found.precedes(item))
}

// Sorting the items would put one that ties with `found` at index `place`.
pub spec fn has_place<T: Ranked>(items: [T], found: T, place: Int) -> Bool {
  count_before(items, found) <= place < count_not_after(items, found)
}

// The splits usually go over the list about three times in all. After this many, what's left is
// sorted, since whoever knows the seed can make every pivot a poor one.
const max_passes = 16

// Returns the item that would be at `place` if the list were sorted, and reorders the list.
internal fn select<T: Copy + Ranked>(
  edit items: [T],
  place: Int,
  edit rng: random.Rng,
  passes: u8 = max_passes,
) -> T {
  require 0 <= place < items.size
  proved require are_comparable(items)
  claim is_permutation(items, old items) and items.has(result)
  claim has_place(old items, result, place)

  var start = 0, end = items.size, looked_at = 0
  loop {
    invariant 0 <= start <= place < end <= items.size and is_permutation(items, old items)

    // The items that have been set aside are all before the part that's left, or all after it.
    invariant has_places_from(items[start..end], start, old items)

    // So the splits take linear time, with any items and any draws.
    invariant 0 <= looked_at <= (Int(passes) + 1) * items.size
    decreases end - start

    if looked_at >= Int(passes) * items.size {
      spec unsorted = items[start..end]
      items[start..end].sort_with((a, b) => a.comes_before(b))
      proof sorting_gives_place(items[start..end], unsorted, place - start)
      return items[place]
    }

    looked_at += end - start
    pivot = items[start + rng.below(end - start)]
    var lower = split(edit items, start, end, pivot, or_equal: false, proof_only(old items))

    // If it's the lowest, it goes first with all its equals, or a large tie would never shrink.
    if lower == start {
      lower = split(edit items, start, end, pivot, or_equal: true, proof_only(old items))
      if place < lower {
        proof equals_share_places(items[start..lower], start, old items, pivot)
        return items[place]
      }
    }

    if place < lower { end = lower } else { start = lower }
  }
}

// Moves the items of `start..end` that are before the pivot to its front, and returns where they
// end.
inline fn split<T: Copy + Ranked>(
  edit items: [T],
  start: Int,
  end: Int,
  pivot: T,
  or_equal: Bool,
  all: ProofOnly<[T]>,
) -> Int {
  proved require 0 <= start < end <= items.size, are_comparable(items), items[start..end].has(pivot)
  proved require has_places_from(items[start..end], start, all)
  claim is_permutation(items, old items) and are_comparable(items) and items[start..end].has(pivot)
  claim start <= result <= end and if or_equal { result > start } else { result < end }
  claim has_places_from(items[start..result], start, all)
    and has_places_from(items[result..end], result, all)
  claim every item in items[start..result] { goes_first(item, pivot, or_equal) }
  claim has_none_before(items[start..end], pivot) == has_none_before((old items)[start..end], pivot)
  claim if not or_equal and result == start { has_none_before(items[start..end], pivot) }

  cut = partition(edit items[start..end], pivot, or_equal)
  proof parts_keep_places(
    items[start..end],
    (old items)[start..end],
    cut,
    start,
    all,
    pivot,
    or_equal,
  )
  start + cut
}

inline fn partition<T: Copy + Ranked>(edit items: [T], pivot: T, or_equal: Bool) -> Int {
  proved require are_comparable(items), pivot.is_comparable()
  claim is_permutation(items, old items) and is_partitioned(items, result, pivot, or_equal)

  var cut = 0
  for at in 0..items.size {
    invariant 0 <= cut <= at and is_permutation(items, old items) and are_comparable(items)

    // Of those that it has looked at, the ones that go first are before the cut.
    invariant every k in 0..at { goes_first(items[k], pivot, or_equal) == (k < cut) }

    is_first = if or_equal {
      not pivot.comes_before(items[at])
    } else {
      items[at].comes_before(pivot)
    }

    items.swap(cut, at)
    cut += Int(is_first)
  }

  cut
}
