// The median of a list of big integers.

import big { Integer }
import sorted

// Returns twice the median, which is always whole.
pub fn twice_median(take numbers: List<Integer>) -> Integer {
  require numbers.size > 0

  lower = select(edit numbers, (numbers.size - 1) / 2)
  lower.add(select(edit numbers, numbers.size / 2))
}

// Returns the number that would be at `place` if the list were sorted, and reorders the list.
fn select(edit numbers: [Integer], place: Int) -> Integer {
  require 0 <= place < numbers.size

  sorted.select_nth(edit numbers, place, is_less)
  numbers[place]
}

fn is_less(a: Integer, b: Integer) -> Bool { a.compare(b) < 0 }
