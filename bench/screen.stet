// Times fitting each market's line, and screening its quotes by three multiples. A multiple of 1
// makes half of them wild, and 0 nearly all. Its argument is the number of observations.

import medianslope { Slopes }
import ./markets { Market }

type Multiple = Decimal(1)

fn main() -> u8 {
  if Env.args() is [number] and number.to_int() is some(count) and 0 <= count <= 100_000_000 {
    for market in Market.all { time_screening(market, count) }
    return 0
  }

  Log.line("usage: screen OBSERVATIONS, up to 100000000")
  2
}

fn time_screening(market: Market, count: Size) {
  quotes = market.observations(count)
  var start = Clock.monotonic()
  line = Slopes.new(quotes).trend_line() else return
  var report = "{market.name.pad_end(16)}fit in {(Clock.monotonic() - start).ms()} ms"
  for multiple in [Multiple(4.5), Multiple(1), Multiple(0)] {
    start = Clock.monotonic()
    wild = line.wild_quotes(quotes, multiple) else panic("the multiple isn't negative")
    report += ", {wild.size} wild in {(Clock.monotonic() - start).ms()} ms"
  }

  Console.print(report)
}
