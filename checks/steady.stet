// Checks the answers and the times of some large steady trends, on one core.
//
// The yardstick is the same quotes with their times added to their prices. That only raises every
// slope by 1, but the prices then span so much that it's all left to the thorough search.

import medianslope { Observation, Slopes }
import ../bench/steady { Steady }
import ./timing

type Multiple = Decimal(1)

const fund = Steady { count: 10_000_000, gap: 3000, rise: 1_000_000, noise: 4000 }
const peg = Steady { count: 1_000_000, gap: 30_000, rise: 800_000, noise: 320 }

const in_nanoseconds = Steady {
  count: 1_000_000,
  gap: 30_000_000_000,
  rise: 1_000_000,
  noise: 14_000,
  start: 1_799_418_600_000_000_000,
}

const with_zero_time = Steady { ..in_nanoseconds, has_zero_time: true }

// This many times the yardstick on one core is about twice on four, where the quick search takes a
// third as long and the thorough one takes the same.
const most_on_one_core = 4.0

fn main() -> u8 {
  var faults = List<Text>()
  for (market, median, limit) in [
    (fund, "10696/320879625", 2.0),
    (in_nanoseconds, "295691/8870685000000000", 0.5),
    (with_zero_time, "49739/1492162500000000", 2.0),
    (peg, "137407/5152764000", 2.0),
    (Steady { ..peg, noise: 300 }, "1/37500", most_on_one_core),
    (Steady { ..peg, noise: 3200 }, "35701/1338786000", 0.5),
  ] {
    if fault_in_median(market, median, limit) is some(fault) { faults.push("{market}: {fault}") }
  }

  if wild_positions(with_zero_time.observations()) != [333_333] {
    faults.push("the quote with the time 0 isn't the only wild one")
  }

  for fault in faults { Console.print(fault) }
  u8(not faults.is_empty())
}

fn fault_in_median(market: Steady, median: Str, limit: F64) -> Text? {
  quotes = market.observations()
  for seed in [0, 12_345] {
    found = Slopes.new(quotes).median(seed) else return "it has no median"
    if "{found}" != median { return "its median is {found} with the seed {seed}" }
  }

  slowness(quotes, limit, slopes => { _ = slopes.median() })
}

fn slowness(quotes: [Observation], limit: F64, call: readonly fn(Slopes)) -> Text? {
  raised = quotes.map(quote => Observation { ..quote, price: quote.price + quote.time })
  ratio = try timing.excess(limit, () => call(Slopes.new(quotes)), () => call(Slopes.new(raised)))
  "it takes {ratio.to_fixed(1)} times as long as its yardstick"
}

fn wild_positions(quotes: [Observation]) -> List<Int> {
  line = Slopes.new(quotes).trend_line() else panic("the times differ")
  wild = line.wild_quotes(quotes, Multiple(4.5)) else panic("the multiple isn't negative")
  wild.map(quote => quote.position)
}
