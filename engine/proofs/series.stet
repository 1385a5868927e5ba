// The terms and lemmas of the proof that a series holds the caller's observations.

part of series

spec fn is_by_time(given: [Observation]) -> Bool {
  every j in 0..given.size {
    every i in 0..j { given[i].time <= given[j].time }
  }
}

// The observation at `at` has the time of the one before it.
spec fn is_repeat(given: [Observation], at: Int) -> Bool {
  0 < at < given.size and given[at - 1].time == given[at].time
}

spec fn is_by_price_within_times(given: [Observation]) -> Bool {
  every at in 1..given.size {
    not is_repeat(given, at) or given[at - 1].price <= given[at].price
  }
}

proof fn no_steps_back(given: [Observation]) {
  require every at in 1..given.size { given[at - 1].time <= given[at].time }
  claim is_by_time(given)
}

spec fn low_time(given: [Observation], at: Int) -> u16 {
  require 0 <= at < given.size

  u16.wrap(above(given[0].time, given[at].time))
}

// The word has a bit for each repeat among the 64 observations from `start`.
spec fn marks_word(given: [Observation], start: Int, word: u64) -> Bool {
  every k in 0..64 { has_bit(word, k) == is_repeat(given, start + k) }
}

spec fn marks_repeats(given: [Observation], repeats: [u64]) -> Bool {
  repeats.size == (given.size + 63) / 64
    and every word in 0..repeats.size { marks_word(given, 64 * word, repeats[word]) }
}

// What `survey_chunk` returned allows for the observation at `at`.
spec fn is_summed_up(given: [Observation], at: Int, summary: (Int, Int, Bool)) -> Bool {
  0 <= at < given.size
    and summary.0 <= given[at].price <= summary.1
    and (at == 0 or not summary.2 or given[at - 1].time <= given[at].time)
}

spec fn Survey.describes(self, given: [Observation]) -> Bool {
  marks_repeats(given, @repeats)
    and @low_times.size == given.size
    and (every at in 0..given.size { @low_times[at] == low_time(given, at) })
    and (every point in given { @bounds.least.price <= point.price <= @bounds.most.price })
    and @bounds.least.time == (given.first()?.time else 0)
    and @bounds.most.time == (given.last()?.time else 0)
}
