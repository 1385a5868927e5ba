// Compares the quick search with sorting every slope, on markets whose times and prices follow
// patterns that could mislead its samples and its floats. It asks for many ranks of each.

import random
import ../engine/quick { Guide }
import ../engine/series { Series }
import ../engine/slope { Observation, Slope }
import ./inputs/scales { any_scale }

// Its argument is the number of markets to try.
fn main() -> u8 {
  markets = Env.args().first()?.to_int() else 1500
  var asked = 0, answered = 0
  for seed in 0..markets {
    var rng = random.new(seed)
    count = if rng.chance(0.1) { rng.between(400, 500) } else { rng.between(16, 100) }
    points = any_market(count, edit rng)
    series = Series.new(points)
    guide = Guide.new(series) else continue
    sorted = every_slope(points)
    for first in some_ranks(sorted, edit rng) {
      last = min(first + rng.below(2), sorted.size - 1)
      asked += 1
      (lower, upper) = guide.find(series, first, last, rng.below(1000)) else continue
      answered += 1
      if not sorted[first].equals(lower) or not sorted[last].equals(upper) {
        Console.print("market {seed} has a wrong slope at rank {first} or {last}")
        return 1
      }
    }
  }

  // A quick search that always gave up would be right, but slow.
  Console.print("the quick search answered {answered} of {asked}")
  if answered * 10 >= asked * 7 { 0 } else { 1 }
}

data Ratio { rise: i128, run: i128 }

fn Ratio.equals(self, slope: Slope) -> Bool {
  rise = if slope.is_falling { -i128(slope.rise) } else { i128(slope.rise) }
  rise * @run == @rise * slope.run
}

fn every_slope(points: [Observation]) -> List<Ratio> {
  var slopes = points.flat_map(a => {
    later = points.filter(b => a.time < b.time)
    later.map(b => Ratio { rise: i128(b.price) - a.price, run: i128(b.time) - a.time })
  })

  slopes.sort_with((a, b) => a.rise * b.run < b.rise * a.run)
  slopes
}

// Half of them are near an end or the slopes of 0, where the quick search changes its method.
fn some_ranks(sorted: [Ratio], edit rng: random.Rng) -> List<Int> {
  count = sorted.size
  edges = [0, sorted.count(slope => slope.rise < 0), sorted.count(slope => slope.rise <= 0), count]
  List.filled_by(200, _ => {
    near = if rng.chance(0.5) { edges[rng.below(4)] } else { rng.below(count) }
    (near + any_scale(8, edit rng) * rng.between(-1, 1)).clamp(0, count - 1)
  })
}

// The widths are often those where the packing changes.
fn any_market(count: Size, edit rng: random.Rng) -> List<Observation> {
  time_bits = if rng.chance(0.5) { rng.between(1, 62) } else { [32, 33, 48, 49, 62][rng.below(5)] }
  price_bits = if rng.chance(0.7) { rng.between(1, 32) } else { 32 }
  var times = mixture(count, time_bits, edit rng)
  if rng.chance(0.7) { times.sort() }
  prices = mixture(count, price_bits, edit rng)
  List.filled_by(count, at => Observation { time: times[at], price: prices[at] })
}

type Mix = added | scattered | switched | periodic | one_far

// Returns numbers below 2^bits, from a pattern of that width and a narrower one.
fn mixture(count: Size, bits: Int, edit rng: random.Rng) -> List<Int> {
  wide = any_pattern(count, bits, edit rng)
  narrow = any_pattern(count, rng.between(0, bits), edit rng)
  (top, mix, is_flipped) = ((1 << bits) - 1, Mix.all[rng.below(Mix.all.size)], rng.chance(0.5))
  (cut, period) = (rng.below(count), 1 + any_scale(6, edit rng))
  List.filled_by(count, at => {
    number = match mix {
      :added => min(wide[at] + narrow[at], top)
      :scattered if rng.below(period) == 0 => wide[at]
      :switched if at < cut => wide[at]
      :periodic if at % period == cut % period => wide[at]
      :one_far if at == cut => top
      else => narrow[at]
    }

    if is_flipped { top - number } else { number }
  })
}

type Pattern = uniform | ramp | stairs | sawtooth | few_values | long_tail | powers_of_two | curve

fn any_pattern(count: Size, bits: Int, edit rng: random.Rng) -> List<Int> {
  (limit, pattern) = (1 << bits, Pattern.all[rng.below(Pattern.all.size)])
  (step, width) = (max(limit / count, 1), any_scale(6, edit rng))
  few = List.filled_by(1 + any_scale(4, edit rng), _ => rng.below(limit))
  power = rng.between(2, 20)
  List.filled_by(count, at => match pattern {
    :uniform => rng.below(limit)
    :ramp => at * step % limit
    :stairs => at / width * width * step % limit
    :sawtooth => at % width * (limit / width)
    :few_values => few[rng.below(few.size)]
    :long_tail => any_scale(bits, edit rng) - 1
    :powers_of_two => (1 << rng.between(0, bits)) - 1
    :curve => (F64(limit) * (F64(at) / F64(count)).powi(power)).to_int_clamped()
  })
}
