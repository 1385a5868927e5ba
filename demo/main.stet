// Finds the trend of a few quotes, and the one that has a misplaced decimal point.

import medianslope { Observation, Slopes }

type Multiple = Decimal(2)

fn main() {
  // Times are in minutes, and prices are in cents.
  quotes = [(0, 10_000), (2, 10_003), (2, 10_004), (5, 100_080), (7, 10_010), (9, 10_014)]
  observations = quotes.map(((time, price)) => Observation { time, price })
  slopes = Slopes.new(observations)
  Console.print("{slopes.count()} slopes, {slopes.same_time_pairs()} left out")

  if slopes.median() is some(trend) {
    Console.print("median: {trend}, or about {trend.to_float().to_fixed(2)} cents a minute")
  }

  top = slopes.count() - 1
  if slopes.at_rank(top) is some(steepest) { Console.print("steepest: {steepest}") }
  if slopes.pairs_at_rank(top) is some(pairs) {
    Console.print("behind it: {pairs.count().with_noun("pair", "pairs")}")
    for pair in pairs.iter() {
      (a, b) = (pair.earlier, pair.later)
      Console.print("from {a.price} at minute {a.time} to {b.price} at minute {b.time}")
    }
  }

  line = slopes.trend_line() else return
  fair_price = line.price_at(10).to_decimal(2) else panic("2 places are allowed")
  Console.print("fair price at minute 10: {fair_price} cents")

  wild = line.wild_quotes(observations, Multiple(4.5)) else panic("the multiple isn't negative")
  for quote in wild {
    off = quote.residual.to_decimal(2) else panic("2 places are allowed")
    Console.print("wild: quote {quote.position}, at minute {quote.observation.time}, is {off} off")
  }
}
