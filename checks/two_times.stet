// Checks the known answers for a million quotes that have only two times between them.

import medianslope { Fraction, Observation, Slopes }

fn main() -> u8 {
  slopes = Slopes.new(List.filled_by(500_000, k => k).flat_map(k => {
    [Observation { time: 0, price: k }, Observation { time: 3, price: k + 10 }]
  }))

  line = slopes.trend_line() else panic("the times differ")
  pairs = slopes.pairs_at_rank(125_000_000_000) else panic("there's a slope at that rank")
  first = pairs.iter().first() else panic("a slope has a pair")
  (a, b) = (first.earlier, first.later)

  var faults = 0
  for (name, found, expected) in [
    ("the number of slopes", "{slopes.count()}", "250000000000"),
    ("the number of same-time pairs", "{slopes.same_time_pairs()}", "249999500000"),
    ("the lowest slope", shown(slopes.at_rank(0)), "-166663"),
    ("the highest slope", shown(slopes.at_rank(slopes.count() - 1)), "500009/3"),
    ("the median", shown(slopes.median()), "10/3"),
    ("the intercept", "{line.intercept}", "499999/2"),
    ("the scatter", "{line.scatter}", "125000"),
    ("the number of middle pairs", "{pairs.count()}", "500000"),
    ("the first middle pair", "{(a.time, a.price)} to {(b.time, b.price)}", "(0, 0) to (3, 10)"),
  ] {
    if found == expected { continue }
    Console.print("{name} is {found}, and not {expected}")
    faults += 1
  }

  u8(faults > 0)
}

fn shown(slope: Fraction?) -> Text { slope.map(found => "{found}") else "none" }
