// Times finding the pairs behind each market's middle slope, and going through up to 100 million of
// them. Its argument is the number of observations.

import medianslope { Slopes }
import ./markets { Market }

fn main() -> u8 {
  if Env.args() is [number] and number.to_int() is some(count) and 0 <= count <= 100_000_000 {
    for market in Market.all { time_pairs(market, count) }
    return 0
  }

  Log.line("usage: pairs OBSERVATIONS, up to 100000000")
  2
}

fn time_pairs(market: Market, count: Size) {
  slopes = Slopes.new(market.observations(count))
  start = Clock.monotonic()
  pairs = slopes.pairs_at_rank(slopes.count() / 2) else return
  found = Clock.monotonic()
  var visited = 0, rising = 0
  for pair in pairs.iter() {
    rising += Int(pair.later.price > pair.earlier.price)
    visited += 1
    if visited == 100_000_000 { break }
  }

  Console.print(
    "{market.name.pad_end(16)}{pairs.count()} pairs in {(found - start).ms()} ms, "
      + "{visited} visited ({rising} rising) in {(Clock.monotonic() - found).ms()} ms"
  )
}
