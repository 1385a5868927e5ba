// Checks that no steady trend takes much longer than its yardstick, on one core. It draws the
// spacing, the rise or fall, the noise, the rank and the seed.

import random
import ./inputs/steady { Steady }
import ./yardstick { most_on_one_core, slowness }

// Its arguments are the first market to try, and the one to stop before.
fn main() -> u8 {
  [first, end] = Env.args().filter_map(arg => arg.to_int()) else panic("it takes two numbers")
  var slow = 0
  for seed in first..end {
    var rng = random.new(seed)
    market = any_trend(edit rng)
    rank = any_rank(market.count * (market.count - 1) / 2, edit rng)
    fault = slowness(market.observations(), most_on_one_core, slopes => {
      _ = slopes.at_rank(rank, seed)
    }) else continue

    Console.print("{market}, rank {rank}, seed {seed}: {fault}")
    slow += 1
  }

  u8(slow > 0)
}

// Most rises are round, since those give one slope to the most pairs.
fn any_trend(edit rng: random.Rng) -> Steady {
  count = 1_000_000
  gap = [30_000, 1_000_003, 1_000_000_000, 30_000_000_000][rng.below(4)]
  round_rise = count * [1, 10, 100, 800, 1000, 3000][rng.below(6)] / 1000
  rise = if rng.chance(0.8) { round_rise } else { rng.below(10 * count) }
  is_in_nanoseconds = gap >= 1_000_000_000
  Steady {
    count,
    gap,
    rise: if rng.chance(0.5) { rise } else { -rise },
    noise: 1 + rng.below(1 << rng.between(0, 16)),
    start: if is_in_nanoseconds { 1_799_418_600_000_000_000 } else { 0 },
    has_zero_time: is_in_nanoseconds and rng.chance(0.6),
  }
}

// It's any distance from the middle or from an end.
fn any_rank(count: Int, edit rng: random.Rng) -> Int {
  distance = rng.below(count >> rng.between(1, 36))
  low = if rng.chance(0.75) { count / 2 - distance } else { distance }
  if rng.chance(0.5) { low } else { count - 1 - low }
}
