// Checks the pairs behind three slopes of one large market, and the peak memory of finding them. A
// process has only one peak, so test/paired.sh runs this once for each market and size.

import medianslope { Fraction, Observation, SlopePairs, Slopes }
import unix { Process }
import ../bench/markets { Market }
import ./recount

// Each limit is in bytes, and includes the 16 of the caller's own list.
const most_per_observation = 130
const most_besides = 16 << 20

// A straight market has far too many pairs to go through.
const most_visited = 3_000_000

// Its arguments are a market's name, and the number of observations.
fn main() -> u8 {
  [name, number] = Env.args() else panic("it takes two arguments")
  market = Market.from_name(name) else panic("there's no such market")
  count = number.to_int() else panic("the count isn't a number")

  quotes = market.observations(count)
  slopes = Slopes.new(quotes)
  middle = slopes.count() / 2
  for rank in [0, middle, slopes.count() - 1] {
    slope = slopes.at_rank(rank) else panic("the times differ")
    pairs = slopes.pairs_at_rank(rank) else panic("there's a slope at that rank")
    if fault_in(pairs, slope) is some(fault) {
      Console.print("{name}, rank {rank}: {fault}")
      return 1
    }
  }

  :ok(_, _, peak) = Process.resource_usage() else panic("the system reports its memory")
  Console.print("{name}, {count} observations: {peak / count} bytes each")
  if peak > most_per_observation * count + most_besides { return 1 }

  // Recounting takes more memory than the package does, so it comes last.
  slope = slopes.at_rank(middle) else panic("the times differ")
  if slopes.pairs_at_rank(middle)?.count() == count_equal(quotes, slopes.count(), slope) {
    return 0
  }

  Console.print("{name}: the count is wrong")
  1
}

fn fault_in(pairs: SlopePairs, slope: Fraction) -> Text? {
  (rise, run) = parts_of(slope)
  var before = (Int.min_value(), Int.min_value(), Int.min_value()), visited = 0
  for pair in pairs.iter() {
    (a, b) = (pair.earlier, pair.later)
    if a.time >= b.time or (i128(b.price) - a.price) * run != rise * (i128(b.time) - a.time) {
      return "pair {visited} doesn't have the slope"
    }

    place = (a.time, a.price, b.time)
    if place < before { return "pair {visited} is out of order" }
    before = place
    visited += 1
    if visited == most_visited { break }
  }

  if visited == min(pairs.count(), most_visited) { none } else { "there are {visited} pairs" }
}

// Counts the slopes that are neither below nor above this one, out of `count`.
fn count_equal(quotes: [Observation], count: Int, slope: Fraction) -> Int {
  (rise, run) = parts_of(slope)
  upside_down = quotes.map(quote => Observation { ..quote, price: -quote.price })
  count - recount.count_below(quotes, rise, run) - recount.count_below(upside_down, -rise, run)
}

fn parts_of(slope: Fraction) -> (i128, i128) {
  rise = slope.numerator.to_i128() else panic("two prices differ by less than 2^64")
  run = slope.denominator.to_i128() else panic("two times differ by less than 2^64")
  (rise, run)
}
