// Finds the trend of a few quotes, one of which has a misplaced decimal point.

import medianslope { Observation, Slopes }

fn main() {
  // Times are in minutes, and prices are in cents.
  quotes = [(0, 10_000), (2, 10_003), (2, 10_004), (5, 100_080), (7, 10_010), (9, 10_014)]
  slopes = Slopes.new(quotes.map(((time, price)) => Observation { time, price }))
  Console.print("{slopes.count()} slopes, {slopes.same_time_pairs()} left out")

  if slopes.median() is some(trend) {
    Console.print("median: {trend}, or about {trend.to_float().to_fixed(2)} cents a minute")
  }

  if slopes.at_rank(slopes.count() - 1) is some(steepest) { Console.print("steepest: {steepest}") }
}
