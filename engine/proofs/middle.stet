// Lemmas about the ranks and the median of a list of numbers.

part of middle

spec fn is_least_above(numbers: [Int], least: Int, floor: Int) -> Bool {
  least > floor
    and numbers.has(least)
    and every number in numbers { number <= floor or number >= least }
}

proof fn next_has_next_rank(numbers: [Int], lower: Int, upper: Int) {
  require is_least_above(numbers, upper, lower)
  claim has_rank(numbers, upper, numbers.count(number => number <= lower))
}

// Two lists that have the same values, in different units, have the same median.
pub proof fn median_rescales(
  numbers: [Int],
  scale: Int,
  others: [Int],
  other_scale: Int,
  sum: Int,
) {
  require scale > 0, other_scale > 0, numbers.size == others.size, is_twice_median(numbers, sum)
  require every at in 0..numbers.size { numbers[at] * other_scale == others[at] * scale }
  claim any lower in others {
    any upper in others {
      are_middle(others, lower, upper) and sum * other_scale == (lower + upper) * scale
    }
  }

  prove every i in 0..numbers.size {
    every j in 0..numbers.size {
      not (are_middle(numbers, numbers[i], numbers[j]) and sum == numbers[i] + numbers[j])
        or (are_middle(others, others[i], others[j])
          and sum * other_scale == (others[i] + others[j]) * scale)
    }
  } by {
    ranks_rescale(numbers, scale, others, other_scale, i)
    ranks_rescale(numbers, scale, others, other_scale, j)
  }
}

proof fn ranks_rescale(numbers: [Int], scale: Int, others: [Int], other_scale: Int, at: Int) {
  require scale > 0, other_scale > 0, 0 <= at < numbers.size, numbers.size == others.size
  require every k in 0..numbers.size { numbers[k] * other_scale == others[k] * scale }
  claim numbers.count(number => number < numbers[at]) == others.count(other => other < others[at])
  claim numbers.count(number => number <= numbers[at]) == others.count(other => other <= others[at])

  prove every k in 0..numbers.size {
    (numbers[k] < numbers[at]) == (others[k] < others[at])
      and (numbers[k] <= numbers[at]) == (others[k] <= others[at])
  }
}

pub proof fn median_halves(numbers: [Int], sum: Int) {
  require is_twice_median(numbers, sum)
  claim 2 * numbers.count(number => 2 * number > sum) <= numbers.size
  claim 2 * numbers.count(number => 2 * number < sum) <= numbers.size
}

pub proof fn one_number_has_a_rank(numbers: [Int], a: Int, b: Int, rank: Int) {
  claim if has_rank(numbers, a, rank) and has_rank(numbers, b, rank) { a == b }
}
