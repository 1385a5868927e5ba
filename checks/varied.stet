// Compares the quick search with the thorough one, and the package's answers with a recount, on
// random markets of many sizes and scales. It runs far more of them than a test can, and with real
// vector instructions.

import medianslope { Slopes }
import random
import ../engine/quick { Guide }
import ../engine/search { Search }
import ../engine/series { Series }
import ../engine/slope { Observation }
import ./compare { is_same }
import ./inputs/scales { any_scale }
import ./inputs/spiked { Spiked }
import ./recount { count_above, count_below, has_rank, same_time_pairs, upside_down }

// Its argument is the number of markets to try.
fn main() -> u8 {
  markets = Env.args().first()?.to_int() else 10_000
  var asked = 0, answered = 0
  for seed in 0..markets {
    var rng = random.new(seed)
    size_bits = if rng.chance(0.02) { rng.between(13, 17) } else { rng.between(3, 12) }
    points = any_market(16 + rng.below(1 << size_bits), edit rng)
    if not passes_recount(points, seed) or not passes_recount(any_spiked_market(seed), seed) {
      Console.print("market {seed} has an answer that a recount disagrees with")
      return 1
    }

    series = Series.new(points)
    guide = Guide.new(series) else continue
    if series.slope_count < 2 { continue }

    rank = rng.below(series.slope_count - 1)
    asked += 1
    (lower, upper) = guide.find(series, rank, rank + 1, seed) else continue
    answered += 1
    var search = Search.new(series, series.points.size, seed)
    if not is_same(lower, search.find(rank)) or not is_same(upper, search.find(rank + 1)) {
      Console.print("market {seed} has a wrong slope at rank {rank}")
      return 1
    }
  }

  // A quick search that always gave up would be right, but slow.
  Console.print("the quick search answered {answered} of {asked}")
  if answered * 10 >= asked * 8 { 0 } else { 1 }
}

// Tries one rank, which is often beside the slopes of 0, where the quick search changes its method.
fn passes_recount(points: [Observation], seed: Int) -> Bool {
  (slopes, same_time) = (Slopes.new(points), same_time_pairs(points))
  count = points.size * (points.size - 1) / 2 - same_time
  if slopes.count() != count or slopes.same_time_pairs() != same_time { return false }
  if count == 0 { return true }

  var rng = random.new(~seed)
  near = match rng.below(3) {
    0 => count_below(points, 0, 1)
    1 => count - count_above(points, 0, 1)
    else => rng.below(count)
  }

  rank = (near + rng.between(-2, 1)).clamp(0, count - 1)
  slopes.at_rank(rank, seed) is some(slope) and has_rank(points, count, slope, rank)
}

// A walk, perhaps with a trend, noise, bursts, shared times and wild quotes.
fn any_market(count: Size, edit rng: random.Rng) -> List<Observation> {
  long_gap = any_scale(62 - count.bit_width(), edit rng)
  short_gap = min(any_scale(10, edit rng), long_gap)
  burst = [1, 1, 2, 10, 50][rng.below(5)]
  same_time_chance = [0.0, 0.2, 0.5][rng.below(3)]
  (tick, quotes_per_move) = (any_scale(12, edit rng), any_scale(5, edit rng))
  noise = if rng.chance(0.5) { 1 } else { any_scale(31, edit rng) }
  (wild_chance, far) = ([0.0, 0.005, 0.05, 0.3][rng.below(4)], any_scale(31, edit rng))
  drift = if rng.chance(0.4) { any_scale(31, edit rng) * rng.between(-1, 1) } else { 0 }
  trend = F64(drift) * F64(burst) / F64(count) / F64(long_gap)
  start = rng.below(1 << 62) * rng.between(-1, 1)

  var clock = 0, level = 0
  var points = List.filled_by(count, _ => {
    gap = if rng.below(burst) == 0 { long_gap } else { short_gap }
    if not rng.chance(same_time_chance) { clock += rng.below(gap + 1) }
    if rng.below(quotes_per_move) == 0 { level += tick * rng.between(-1, 1) }
    price = level + rng.below(noise) + (trend * F64(clock)).to_int_clamped()
    wild = [-far, price + far, price / 10][rng.below(3)]
    Observation { time: start + clock, price: if rng.chance(wild_chance) { wild } else { price } }
  })

  if rng.chance(0.05) { points[0].time = Int.min_value() }
  if rng.chance(0.1) { rng.shuffle(edit points) }
  points
}

// Its spikes point up or down.
fn any_spiked_market(seed: Int) -> List<Observation> {
  var rng = random.new(seed)
  points = Spiked { spike_bits: (16, 31), last_time_bits: (36, 52) }.observations(edit rng)
  if rng.chance(0.5) { points } else { upside_down(points) }
}
