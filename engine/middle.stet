// The median of a list of big integers.

part proofs/middle

import big { Integer }
import random

// What's left after this many splits is sorted, so that no input can take more than n log n time.
const max_splits = 24

// Sorting the numbers would put `number` at index `rank`.
pub spec fn has_rank(numbers: [Int], number: Int, rank: Int) -> Bool {
  numbers.count(other => other < number) <= rank < numbers.count(other => other <= number)
}

// They're the middle two in sorted order, which are one and the same if the count is odd.
pub spec fn are_middle(numbers: [Int], lower: Int, upper: Int) -> Bool {
  has_rank(numbers, lower, (numbers.size - 1) / 2) and has_rank(numbers, upper, numbers.size / 2)
}

pub spec fn is_twice_median(numbers: [Int], sum: Int) -> Bool {
  any lower in numbers {
    any upper in numbers { are_middle(numbers, lower, upper) and sum == lower + upper }
  }
}

pub spec fn values(numbers: [Integer]) -> [Int] { numbers.map(number => number.value()) }

// Returns twice the median, which is always whole.
pub fn twice_median(take numbers: List<Integer>) -> Integer {
  require numbers.size > 0
  claim is_twice_median(values(old numbers), result.value())

  spec given = numbers
  var rng = random.new(0)
  lower = select(edit numbers, (numbers.size - 1) / 2, max_splits, edit rng)
  upper = select(edit numbers, numbers.size / 2, max_splits, edit rng)
  prove are_middle(values(given), lower.value(), upper.value())
  lower.add(upper)
}

// Returns the number that would be at `place` if the list were sorted, and reorders the list. The
// library's selection has no claim about order.
fn select(edit numbers: [Integer], place: Int, splits: u8, edit rng: random.Rng) -> Integer {
  require 0 <= place < numbers.size
  decreases splits
  claim is_permutation(numbers, old numbers)
  claim has_rank(values(old numbers), result.value(), place)

  if splits == 0 {
    numbers.sort_with(is_less)
    proof sorting_gives_rank(numbers, old numbers, place)
    return numbers[place]
  }

  pivot = numbers[rng.below(numbers.size)]
  below = partition(edit numbers, pivot, or_equal: false)
  if place < below {
    proof parts_keep_ranks(numbers, old numbers, below)
    return select(edit numbers[..below], place, splits - 1, edit rng)
  }

  proof cut_is_count(numbers, old numbers, below, pivot.value(), false)
  up_to = partition(edit numbers, pivot, or_equal: true)
  proof cut_is_count(numbers, old numbers, up_to, pivot.value(), true)
  if place < up_to { return pivot }

  proof parts_keep_ranks(numbers, old numbers, up_to)
  select(edit numbers[up_to..], place - up_to, splits - 1, edit rng)
}

// Moves the numbers that are below the pivot to the front, and returns how many they are.
fn partition(edit numbers: [Integer], pivot: Integer, or_equal: Bool) -> Int {
  claim is_permutation(numbers, old numbers)
  claim is_partitioned(numbers, result, pivot.value(), or_equal)

  var cut = 0
  for at in 0..numbers.size {
    invariant 0 <= cut <= at and is_permutation(numbers, old numbers)

    // Of those that it has looked at, the ones that go first are before the cut.
    invariant every k in 0..at {
      goes_first(numbers[k].value(), pivot.value(), or_equal) == (k < cut)
    }

    order = numbers[at].compare(pivot)
    if order < 0 or (or_equal and order == 0) {
      numbers.swap(cut, at)
      cut += 1
    }
  }

  cut
}

fn is_less(a: Integer, b: Integer) -> Bool {
  claim result == (a.value() < b.value())

  a.compare(b) < 0
}
