// Checks the pairs behind three slopes of one large market, and the peak memory of finding them.

import medianslope { Fraction, SlopePairs, Slopes }
import ./peak { Run }
import ./recount { count_equal, parts_of }

// This is in bytes, and includes the 16 of the caller's own list.
const most_per_observation = 130

// A straight market has far too many pairs to go through.
const most_visited = 3_000_000

fn main() -> u8 {
  run = Run.from_args()
  quotes = run.observations()
  slopes = Slopes.new(quotes)
  middle = slopes.count() / 2
  for rank in [0, middle, slopes.count() - 1] {
    slope = slopes.at_rank(rank) else panic("the times differ")
    pairs = slopes.pairs_at_rank(rank) else panic("there's a slope at that rank")
    if fault_in(pairs, slope) is some(fault) {
      Console.print("{run.market.name}, rank {rank}: {fault}")
      return 1
    }
  }

  if not run.is_within(most_per_observation) { return 1 }

  // Recounting takes more memory than the package does, so it comes last.
  slope = slopes.at_rank(middle) else panic("the times differ")
  if slopes.pairs_at_rank(middle)?.count() == count_equal(quotes, slopes.count(), slope) {
    return 0
  }

  Console.print("{run.market.name}: the count is wrong")
  1
}

fn fault_in(pairs: SlopePairs, slope: Fraction) -> Text? {
  (rise, run) = parts_of(slope)
  var before = (Int.min_value(), Int.min_value(), Int.min_value()), visited = 0
  for pair in pairs.iter() {
    (a, b) = (pair.earlier, pair.later)
    if a.time >= b.time or (i128(b.price) - a.price) * run != rise * (i128(b.time) - a.time) {
      return "pair {visited} doesn't have the slope"
    }

    place = (a.time, a.price, b.time)
    if place < before { return "pair {visited} is out of order" }
    before = place
    visited += 1
    if visited == most_visited { break }
  }

  if visited == min(pairs.count(), most_visited) { none } else { "there are {visited} pairs" }
}
