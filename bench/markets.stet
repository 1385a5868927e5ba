// Made-up markets of any size, for the benchmarks and the checks.

import medianslope { Observation }
import random
import ./quotes { trading_day }

pub type Market =
  | ticks            // A trading day from quotes.stet.
  | walk             // A random walk in cents, at uneven milliseconds.
  | wild             // The same, with one wild quote in a hundred.
  | noisy            // A trend with noise, at nanosecond timestamps.
  | daily            // Unsorted quotes on a year's days, with many ties.
  | flat             // Three prices, so that a third of the slopes are 0.
  | straight         // All slopes are equal.
  | nearly_straight  // The slopes differ too little for floats to tell them apart.
  | huge             // Unsorted times and prices of 62 bits.

pub fn Market.observations(self, count: Size) -> List<Observation> {
  var rng = random.new(1), clock = 0, level = 1_000_000, quotes = List<Observation>()
  if self is :ticks { return trading_day(count, edit rng) }

  for at in 0..count {
    clock += rng.below(50)
    level += rng.between(-3, 3)
    (time, price) = match self {
      :ticks | :walk => (clock, level)
      :wild => (clock, if rng.below(100) == 0 { rng.below(1 << rng.between(1, 60)) } else { level })
      :noisy => (1_800_000_000_000_000_000 + clock * 999_983, at + rng.below(1_000_000))
      :daily => (rng.below(365), level + rng.below(500))
      :flat => (at, rng.below(3))
      :straight => (3 * at, -7 * at)
      :nearly_straight => ((at << 36) + rng.below(3), (at << 35) + rng.below(3))
      :huge => (rng.below(1 << 62), rng.below(1 << 62))
    }

    quotes.push(Observation { time, price })
  }

  quotes
}
