// Checks the peak memory of whole calls on one market. A process has only one peak, so
// test/memory.sh runs this once for each market and size.

import medianslope { Slopes }
import unix { Process }
import ../bench/markets { Market }

// Each limit is in bytes, and includes the 16 of the caller's own list.
const most_per_observation = 110
const most_besides = 16 << 20

// Its arguments are a market's name, and the number of observations.
fn main() -> u8 {
  [name, number] = Env.args() else panic("it takes two arguments")
  market = Market.from_name(name) else panic("there's no such market")
  count = number.to_int() else panic("the count isn't a number")

  slopes = Slopes.new(market.observations(count))
  for seed in 0..2 { _ = slopes.median(seed) }

  // The ends are always left to the thorough search.
  for rank in [0, slopes.count() / 4, slopes.count() - 1] { _ = slopes.at_rank(rank) }

  :ok(_, _, peak) = Process.resource_usage() else panic("the system reports its memory")
  Console.print("{name}, {count} observations: {peak / count} bytes each")
  if peak <= most_per_observation * count + most_besides { 0 } else { 1 }
}
