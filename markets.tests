// Small made-up markets that suit the quick search, or are at the edge of what it can do.

import random
import ./engine/slope { Observation }

pub type QuickMarket =
  | ticks      // A walk in cents with wild quotes, at nanosecond timestamps.
  | bursts     // The same, but most quotes come within nanoseconds of another.
  | scattered  // Prices that are spread evenly.
  | grid       // Few times and prices, so that many slopes are equal.
  | steep      // A strong trend with little noise.
  | centuries  // Times that use nearly all of an Int, and prices that use all of 32 bits.
  | far_wild   // Prices that differ by 1, so far from the rest that an F32 can't tell them apart.

pub fn QuickMarket.observations(self, count: Size, edit rng: random.Rng) -> List<Observation> {
  var clock = 1_799_418_600_000_000_000, level = 1_870_000
  List.filled_by(count, at => {
    is_burst = self is :bursts and rng.below(10) != 0
    if rng.below(5) != 0 {
      clock += rng.below(if is_burst { 9 } else { 60_000_000_000 })
    }

    if rng.below(5) == 0 { level += 100 * rng.between(-1, 1) }
    quoted = if rng.below(40) == 0 { [0, level * 10, level / 10][rng.below(3)] } else { level }
    (time, price) = match self {
      :ticks | :bursts => (clock, quoted)
      :scattered => (rng.below(1 << 20), rng.below(1 << 20))
      :grid => (rng.below(30), rng.below(30))
      :steep => (clock, -(clock >> 16) + rng.below(1000))
      :centuries => (Int.wrap(rng.next()), rng.below(1 << 32))
      :far_wild => (at / 3, rng.below(9) + if rng.below(5) == 0 { 4_000_000_000 } else { 0 })
    }

    Observation { time, price }
  })
}
