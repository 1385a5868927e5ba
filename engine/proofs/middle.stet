// Lemmas about the ranks and the median of a list of numbers.

part of middle

proof fn sorting_gives_rank(numbers: [Integer], given: [Integer], place: Int) {
  require 0 <= place < numbers.size, is_permutation(numbers, given)
  require numbers.sorted((a, b) => a.value() < b.value())
  claim has_rank(values(given), numbers[place].value(), place)

  permutation_map(numbers, given, number => number.value())
}

spec fn goes_first(number: Int, pivot: Int, or_equal: Bool) -> Bool {
  number < pivot or (or_equal and number == pivot)
}

spec fn is_partitioned(numbers: [Integer], cut: Int, pivot: Int, or_equal: Bool) -> Bool {
  0 <= cut <= numbers.size
    and every k in 0..numbers.size { goes_first(numbers[k].value(), pivot, or_equal) == (k < cut) }
}

proof fn cut_is_count(numbers: [Integer], given: [Integer], cut: Int, pivot: Int, or_equal: Bool) {
  require is_permutation(numbers, given), is_partitioned(numbers, cut, pivot, or_equal)
  claim values(given).count(number => goes_first(number, pivot, or_equal)) == cut

  all = values(numbers)
  prove all[..cut].count(number => goes_first(number, pivot, or_equal)) == cut
}

proof fn parts_keep_ranks(numbers: [Integer], given: [Integer], cut: Int) {
  require is_permutation(numbers, given), 0 <= cut <= numbers.size
  require every i in 0..cut {
    every j in cut..numbers.size { numbers[i].value() < numbers[j].value() }
  }

  claim every found: Integer {
    every rank in 0..numbers.size {
      not (has_rank(values(numbers[..cut]), found.value(), rank)
          or has_rank(values(numbers[cut..]), found.value(), rank - cut))
        or has_rank(values(given), found.value(), rank)
    }
  } by {
    joined_ranks(values(numbers[..cut]), values(numbers[cut..]), found.value(), rank)
  }
}

proof fn joined_ranks(low: [Int], high: [Int], number: Int, rank: Int) {
  require every a in low {
    every b in high { a < b }
  }

  claim if has_rank(low, number, rank) or has_rank(high, number, rank - low.size) {
    has_rank(low + high, number, rank)
  }
}

// Two lists that have the same values, in different units, have the same median.
pub proof fn median_rescales(
  numbers: [Int],
  scale: Int,
  others: [Int],
  other_scale: Int,
  sum: Int,
) {
  require scale > 0, other_scale > 0, numbers.size == others.size, is_twice_median(numbers, sum)
  require every at in 0..numbers.size { numbers[at] * other_scale == others[at] * scale }
  claim any lower in others {
    any upper in others {
      are_middle(others, lower, upper) and sum * other_scale == (lower + upper) * scale
    }
  }

  prove every i in 0..numbers.size {
    every j in 0..numbers.size {
      not (are_middle(numbers, numbers[i], numbers[j]) and sum == numbers[i] + numbers[j])
        or (are_middle(others, others[i], others[j])
          and sum * other_scale == (others[i] + others[j]) * scale)
    }
  } by {
    ranks_rescale(numbers, scale, others, other_scale, i)
    ranks_rescale(numbers, scale, others, other_scale, j)
  }
}

proof fn ranks_rescale(numbers: [Int], scale: Int, others: [Int], other_scale: Int, at: Int) {
  require scale > 0, other_scale > 0, 0 <= at < numbers.size, numbers.size == others.size
  require every k in 0..numbers.size { numbers[k] * other_scale == others[k] * scale }
  claim numbers.count(number => number < numbers[at]) == others.count(other => other < others[at])
  claim numbers.count(number => number <= numbers[at]) == others.count(other => other <= others[at])

  prove every k in 0..numbers.size {
    (numbers[k] < numbers[at]) == (others[k] < others[at])
      and (numbers[k] <= numbers[at]) == (others[k] <= others[at])
  }
}

pub proof fn median_halves(numbers: [Int], sum: Int) {
  require is_twice_median(numbers, sum)
  claim 2 * numbers.count(number => 2 * number > sum) <= numbers.size
  claim 2 * numbers.count(number => 2 * number < sum) <= numbers.size
}

pub proof fn one_number_has_a_rank(numbers: [Int], a: Int, b: Int, rank: Int) {
  claim if has_rank(numbers, a, rank) and has_rank(numbers, b, rank) { a == b }
}
