// Counts of the pairs in a list, for claims to use. Nothing here is compiled.

// The number of pairs that pass a test, which gets the earlier item first.
pub spec fn count_pairs<T: Exact>(items: [T], test: fn(T, T) -> Bool) -> Int {
  claim 0 <= 2 * result <= items.size * (items.size - 1)

  last = items.last() else return 0
  earlier = items[..items.size - 1]
  count_pairs(earlier, test) + earlier.count(item => test(item, last))
}

// The same, for pairs of an item from one list and an item from another.
pub spec fn count_across<T: Exact>(left: [T], right: [T], test: fn(T, T) -> Bool) -> Int {
  claim result >= 0

  right.sum(b => left.count(a => test(a, b)))
}

pub proof fn joined<T: Exact>(left: [T], right: [T], test: fn(T, T) -> Bool) {
  decreases right.size
  claim count_pairs(left + right, test)
    == count_pairs(left, test) + count_pairs(right, test) + count_across(left, right, test)

  if right.last() is some(last) {
    earlier = right[..right.size - 1]
    joined(left, earlier, test)
    prove identical((left + right)[..left.size + right.size - 1], left + earlier)

    // The last item pairs with those before it on both sides of the join.
    count_join(left, earlier, item => test(item, last))
  }
}

pub proof fn within_part<T: Exact>(items: [T], start: Int, end: Int, test: fn(T, T) -> Bool) {
  require 0 <= start <= end <= items.size
  claim count_pairs(items[start..end], test) <= count_pairs(items, test)
}

pub proof fn across_prefix<T: Exact>(left: [T], right: [T], end: Int, test: fn(T, T) -> Bool) {
  require 0 <= end <= right.size
  claim count_across(left, right, test)
    == count_across(left, right[..end], test) + count_across(left, right[end..], test)
}

pub proof fn by_columns<T: Exact>(left: [T], right: [T], test: fn(T, T) -> Bool) {
  claim count_across(left, right, test) == left.sum(a => right.count(b => test(a, b)))
}

pub proof fn first_with_rest<T: Exact>(first: T, rest: [T], test: fn(T, T) -> Bool) {
  claim count_pairs([first] + rest, test)
    == rest.count(b => test(first, b)) + count_pairs(rest, test)

  joined([first], rest, test)
  by_columns([first], rest, test)
}

pub proof fn across_reordered<T: Exact>(
  left: [T],
  right: [T],
  new_left: [T],
  new_right: [T],
  test: fn(T, T) -> Bool,
) {
  require is_permutation(new_left, left), is_permutation(new_right, right)
  claim count_across(new_left, new_right, test) == count_across(left, right, test)

  permutation_sum(new_right, right, b => new_left.count(a => test(a, b)))
  by_columns(new_left, right, test)
  by_columns(left, right, test)
  permutation_sum(new_left, left, a => right.count(b => test(a, b)))
}

// `after` is `before`, with the items in `start..end` in another order.
pub spec fn is_reordered<T: Exact>(after: [T], before: [T], start: Int, end: Int) -> Bool {
  0 <= start <= end <= before.size
    and after.size == before.size
    and identical(after[..start], before[..start])
    and identical(after[end..], before[end..])
    and is_permutation(after[start..end], before[start..end])
}

pub proof fn reordered_whole<T: Exact>(after: [T], before: [T], start: Int, end: Int) {
  require is_reordered(after, before, start, end)
  claim is_permutation(after, before)
}

// Reordering a part of a list changes only the pairs within that part.
pub proof fn reordered<T: Exact>(
  after: [T],
  before: [T],
  start: Int,
  end: Int,
  test: fn(T, T) -> Bool,
) {
  require is_reordered(after, before, start, end)
  claim count_pairs(after, test) - count_pairs(after[start..end], test)
    == count_pairs(before, test) - count_pairs(before[start..end], test)

  (head, new, was, tail) = (before[..start], after[start..end], before[start..end], before[end..])
  prove identical(after, head + new + tail) and identical(before, head + was + tail)
  joined(head + new, tail, test)
  joined(head + was, tail, test)
  joined(head, new, test)
  joined(head, was, test)
  across_reordered(head + was, tail, head + new, tail, test)
}

pub proof fn none_pass<T: Exact>(items: [T], test: fn(T, T) -> Bool) {
  require every j in 0..items.size {
    every i in 0..j { not test(items[i], items[j]) }
  }

  decreases items.size
  claim count_pairs(items, test) == 0

  if items.size > 0 { none_pass(items[..items.size - 1], test) }
}

pub proof fn none_across<T: Exact>(left: [T], right: [T], test: fn(T, T) -> Bool) {
  require every a in left {
    every b in right { not test(a, b) }
  }

  decreases right.size
  claim count_across(left, right, test) == 0

  if right.size > 0 { none_across(left, right[..right.size - 1], test) }
}

pub proof fn all_pass_one<T: Exact>(items: [T], one: fn(T, T) -> Bool, other: fn(T, T) -> Bool) {
  require every a in items {
    every b in items { one(a, b) != other(a, b) }
  }

  decreases items.size
  claim 2 * (count_pairs(items, one) + count_pairs(items, other)) == items.size * (items.size - 1)

  if items.last() is some(last) {
    earlier = items[..items.size - 1]
    all_pass_one(earlier, one, other)
  }
}

// The pairs that pass `whole` are shared out between two other tests.
pub proof fn shared_out<T: Exact>(
  items: [T],
  whole: fn(T, T) -> Bool,
  one: fn(T, T) -> Bool,
  other: fn(T, T) -> Bool,
) {
  require every j in 0..items.size {
    every i in 0..j {
      Int(whole(items[i], items[j]))
        == Int(one(items[i], items[j])) + Int(other(items[i], items[j]))
    }
  }

  decreases items.size
  claim count_pairs(items, whole) == count_pairs(items, one) + count_pairs(items, other)

  if items.last() is some(last) {
    earlier = items[..items.size - 1]
    shared_out(earlier, whole, one, other)
    count_shared_out(earlier, a => whole(a, last), a => one(a, last), a => other(a, last))
  }
}

pub proof fn count_shared_out<T: Exact>(
  items: [T],
  whole: fn(T) -> Bool,
  one: fn(T) -> Bool,
  other: fn(T) -> Bool,
) {
  require every item in items { Int(whole(item)) == Int(one(item)) + Int(other(item)) }
  claim items.count(whole) == items.count(one) + items.count(other)
}

// Two lists of one size, whose pairs pass their tests in the same places.
pub proof fn alike<T: Exact, U: Exact>(
  items: [T],
  test: fn(T, T) -> Bool,
  others: [U],
  other_test: fn(U, U) -> Bool,
) {
  require items.size == others.size
  require every j in 0..items.size {
    every i in 0..j { test(items[i], items[j]) == other_test(others[i], others[j]) }
  }

  decreases items.size
  claim count_pairs(items, test) == count_pairs(others, other_test)

  if items.size > 0 {
    at = items.size - 1
    alike(items[..at], test, others[..at], other_test)
    (last, other_last) = (items[at], others[at])
    count_alike(items[..at], a => test(a, last), others[..at], a => other_test(a, other_last))
  }
}

pub proof fn count_alike<T: Exact, U: Exact>(
  items: [T],
  test: fn(T) -> Bool,
  others: [U],
  other_test: fn(U) -> Bool,
) {
  require items.size == others.size
  require every i in 0..items.size { test(items[i]) == other_test(others[i]) }
  decreases items.size
  claim items.count(test) == others.count(other_test)

  if items.size > 0 {
    count_alike(items[..items.size - 1], test, others[..items.size - 1], other_test)
  }
}

// Taking each item with each, in both orders, meets every pair twice, and each item with itself.
pub proof fn both_ways<T: Exact>(items: [T], test: fn(T, T) -> Bool) {
  decreases items.size
  claim count_across(items, items, test)
    == count_pairs(items, test)
      + count_pairs(items, (a, b) => test(b, a))
      + items.count(a => test(a, a))

  if items.last() is some(last) {
    earlier = items[..items.size - 1]
    both_ways(earlier, test)
    prove count_across(items, items, test)
      == count_across(items, earlier, test) + items.count(a => test(a, last))
    by_columns(items, earlier, test)
    by_columns(earlier, earlier, test)
  }
}

// A test that no pair passes in both orders counts each pair at most once.
pub proof fn one_way<T: Exact>(items: [T], test: fn(T, T) -> Bool, either: fn(T, T) -> Bool) {
  require every a in items {
    every b in items { Int(either(a, b)) == Int(test(a, b)) + Int(test(b, a)) }
  }

  claim count_across(items, items, test) == count_pairs(items, either)

  both_ways(items, test)
  shared_out(items, either, test, (a, b) => test(b, a))
}

pub proof fn twice<T: Exact>(items: [T], test: fn(T, T) -> Bool) {
  require every a in items {
    every b in items { test(a, b) == test(b, a) }
  }

  claim count_across(items, items, test)
    == 2 * count_pairs(items, test) + items.count(a => test(a, a))

  both_ways(items, test)
  alike(items, test, items, (a, b) => test(b, a))
}

// The order doesn't matter to a test that treats its two items alike.
pub proof fn symmetric<T: Exact>(after: [T], before: [T], test: fn(T, T) -> Bool) {
  require is_permutation(after, before)
  require every a in before {
    every b in before { test(a, b) == test(b, a) }
  }

  claim count_pairs(after, test) == count_pairs(before, test)

  permutation_has_same_items(after, before)
  twice(after, test)
  across_reordered(before, before, after, after, test)
}

// Lists of pairs

// What `make` gives for each pair that passes a test.
pub spec fn list_pairs<T: Exact, U: Exact>(
  items: [T],
  test: fn(T, T) -> Bool,
  make: fn(T, T) -> U,
) -> [U] {
  last = items.last() else return []
  earlier = items[..items.size - 1]
  list_pairs(earlier, test, make) + earlier.filter(a => test(a, last)).map(a => make(a, last))
}

pub proof fn listed<T: Exact, U: Exact>(
  items: [T],
  test: fn(T, T) -> Bool,
  make: fn(T, T) -> U,
  keep: fn(U) -> Bool,
  both: fn(T, T) -> Bool,
) {
  require every a in items {
    every b in items { both(a, b) == (test(a, b) and keep(make(a, b))) }
  }

  decreases items.size
  claim list_pairs(items, test, make).count(keep) == count_pairs(items, both)

  if items.last() is some(last) {
    earlier = items[..items.size - 1]
    listed(earlier, test, make, keep, both)
    count_made(earlier, a => test(a, last), a => make(a, last), keep, a => both(a, last))
  }
}

proof fn count_made<T: Exact, U: Exact>(
  items: [T],
  test: fn(T) -> Bool,
  make: fn(T) -> U,
  keep: fn(U) -> Bool,
  both: fn(T) -> Bool,
) {
  require every a in items { both(a) == (test(a) and keep(make(a))) }
  decreases items.size
  claim items.filter(test).map(make).count(keep) == items.count(both)

  if items.size > 0 { count_made(items[..items.size - 1], test, make, keep, both) }
}

// No item is in `some_items` more often than it's in `all`.
pub spec fn is_drawn_from<T: Exact>(some_items: [T], all: [T]) -> Bool {
  every item in some_items { some_items.count_of(item) <= all.count_of(item) }
}

pub proof fn drawn_count<T: Exact>(some_items: [T], all: [T], keep: fn(T) -> Bool) {
  require is_drawn_from(some_items, all)
  decreases some_items.size
  claim some_items.count(keep) <= all.count(keep)

  if some_items.last() is some(last) {
    earlier = some_items[..some_items.size - 1]
    if all.find_where(item => identical(item, last)) is some(at) {
      rest = all[..at] + all[at + 1..]
      drawn_count(earlier, rest, keep)
    }
  }
}
