// Times the median of each market. Its argument is the number of observations, a million if absent.

import medianslope { Slopes }
import ./markets { Market }

fn main() -> u8 {
  given = match Env.args() {
    [] => 1_000_000
    [number] => number.to_int()
    else => none
  }

  if given is some(count) and 0 <= count <= 100_000_000 {
    for market in Market.all { time_median(market, count) }
    return 0
  }

  Log.line("usage: bench [OBSERVATIONS, up to 100000000]")
  2
}

fn time_median(market: Market, count: Size) {
  observations = market.observations(count)
  start = Clock.monotonic()
  median = Slopes.new(observations).median()
  elapsed = Clock.monotonic() - start
  shown = median.map(slope => "{slope}") else "none"
  Console.print("{market.name.pad_end(16)}{"{elapsed.ms()}".pad_start(6)} ms  {shown}")
}
