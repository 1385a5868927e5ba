// The median of a list of big integers.

part proofs/middle

import big { Integer }
import random
import ./selection

// Sorting the numbers would put `number` at index `rank`.
pub spec fn has_rank(numbers: [Int], number: Int, rank: Int) -> Bool {
  numbers.count(other => other < number) <= rank < numbers.count(other => other <= number)
}

// They're the middle two in sorted order, which are one and the same if the count is odd.
pub spec fn are_middle(numbers: [Int], lower: Int, upper: Int) -> Bool {
  has_rank(numbers, lower, (numbers.size - 1) / 2) and has_rank(numbers, upper, numbers.size / 2)
}

pub spec fn is_twice_median(numbers: [Int], sum: Int) -> Bool {
  any lower in numbers {
    any upper in numbers { are_middle(numbers, lower, upper) and sum == lower + upper }
  }
}

pub spec fn values(numbers: [Integer]) -> [Int] { numbers.map(number => number.value()) }

// Returns twice the median, which is always whole.
pub fn twice_median(take numbers: List<Integer>) -> Integer {
  require numbers.size > 0
  claim is_twice_median(values(old numbers), result.value())

  spec given = numbers
  lower = select(edit numbers, (numbers.size - 1) / 2)

  // The upper one is equal to it or next after it, so that needs no second selection.
  if numbers.count(number => number.compare(lower) <= 0) > numbers.size / 2 {
    prove are_middle(values(given), lower.value(), lower.value())
    return lower.add(lower)
  }

  upper = least_above(numbers, lower) else panic("at least half of the numbers are above it")
  proof next_has_next_rank(values(numbers), lower.value(), upper.value())
  prove are_middle(values(given), lower.value(), upper.value())
  lower.add(upper)
}

fn least_above(numbers: [Integer], floor: Integer) -> read Integer? {
  claim (result is none) == every number in numbers { number.value() <= floor.value() }
  claim if result is some(least) {
    is_least_above(values(numbers), least.value(), floor.value())
  }

  var least: read Integer? = none
  for at, number in numbers {
    invariant (least is none) == every k in 0..at { numbers[k].value() <= floor.value() }
    invariant if least is some(so_far) {
      is_least_above(values(numbers[..at]), so_far.value(), floor.value())
    }

    if least is some(so_far) and so_far.compare(number) <= 0 { continue }
    if number.compare(floor) > 0 { least = number }
  }

  least
}

// This restates the selection's claim, in terms of the numbers' values.
fn select(edit numbers: [Integer], place: Int) -> Integer {
  require 0 <= place < numbers.size
  claim is_permutation(numbers, old numbers)
  claim has_rank(values(old numbers), result.value(), place)

  var rng = random.new(0)
  selection.select(edit numbers, place, edit rng)
}
