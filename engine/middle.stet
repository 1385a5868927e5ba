// The median of a list of big integers.

part proofs/middle

import big { Integer }
import random
import ./selection

// Sorting the numbers would put `number` at index `rank`.
pub spec fn has_rank(numbers: [Int], number: Int, rank: Int) -> Bool {
  numbers.count(other => other < number) <= rank < numbers.count(other => other <= number)
}

// They're the middle two in sorted order, which are one and the same if the count is odd.
pub spec fn are_middle(numbers: [Int], lower: Int, upper: Int) -> Bool {
  has_rank(numbers, lower, (numbers.size - 1) / 2) and has_rank(numbers, upper, numbers.size / 2)
}

pub spec fn is_twice_median(numbers: [Int], sum: Int) -> Bool {
  any lower in numbers {
    any upper in numbers { are_middle(numbers, lower, upper) and sum == lower + upper }
  }
}

pub spec fn values(numbers: [Integer]) -> [Int] { numbers.map(number => number.value()) }

// Returns twice the median, which is always whole.
pub fn twice_median(take numbers: List<Integer>) -> Integer {
  require numbers.size > 0
  claim is_twice_median(values(old numbers), result.value())

  spec given = numbers
  var rng = random.new(0)
  lower = select(edit numbers, (numbers.size - 1) / 2, edit rng)

  // The middle two are often equal, and a count shows that much sooner than a selection would.
  if numbers.count(number => number.compare(lower) <= 0) > numbers.size / 2 {
    prove are_middle(values(given), lower.value(), lower.value())
    return lower.add(lower)
  }

  upper = select(edit numbers, numbers.size / 2, edit rng)
  prove are_middle(values(given), lower.value(), upper.value())
  lower.add(upper)
}

// This only restates the selection's claim, in terms of the numbers' values.
fn select(edit numbers: [Integer], place: Int, edit rng: random.Rng) -> Integer {
  require 0 <= place < numbers.size
  claim is_permutation(numbers, old numbers)
  claim has_rank(values(old numbers), result.value(), place)

  selection.select(edit numbers, place, edit rng)
}
