// Checks the answers and the times of some large steady trends, on one core.

import medianslope { Observation, Slopes }
import ./inputs/steady { Steady }
import ./yardstick { most_on_one_core, slowness }

type Multiple = Decimal(1)

const fund = Steady { count: 10_000_000, gap: 3000, rise: 1_000_000, noise: 4000 }
const peg = Steady { count: 1_000_000, gap: 30_000, rise: 800_000, noise: 320 }

const in_nanoseconds = Steady {
  count: 1_000_000,
  gap: 30_000_000_000,
  rise: 1_000_000,
  noise: 14_000,
  start: 1_799_418_600_000_000_000,
}

const with_zero_time = Steady { ..in_nanoseconds, has_zero_time: true }

fn main() -> u8 {
  var faults = List<Text>()
  for (market, median, limit) in [
    (fund, "10696/320879625", 2.0),
    (in_nanoseconds, "295691/8870685000000000", 0.5),
    (with_zero_time, "49739/1492162500000000", 2.0),
    (peg, "137407/5152764000", 2.0),
    (Steady { ..peg, noise: 300 }, "1/37500", most_on_one_core),
    (Steady { ..peg, noise: 3200 }, "35701/1338786000", 0.5),
  ] {
    if fault_in_median(market, median, limit) is some(fault) { faults.push("{market}: {fault}") }
  }

  if wild_positions(with_zero_time.observations()) != [333_333] {
    faults.push("the quote with the time 0 isn't the only wild one")
  }

  for fault in faults { Console.print(fault) }
  u8(not faults.is_empty())
}

fn fault_in_median(market: Steady, median: Str, limit: F64) -> Text? {
  quotes = market.observations()
  for seed in [0, 12_345] {
    found = Slopes.new(quotes).median(seed) else return "it has no median"
    if "{found}" != median { return "its median is {found} with the seed {seed}" }
  }

  slowness(quotes, limit, slopes => { _ = slopes.median() })
}

fn wild_positions(quotes: [Observation]) -> List<Int> {
  line = Slopes.new(quotes).trend_line() else panic("the times differ")
  wild = line.wild_quotes(quotes, Multiple(4.5)) else panic("the multiple isn't negative")
  wild.map(quote => quote.position)
}
