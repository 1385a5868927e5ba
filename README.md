# medianslope

A Stet package that finds the exact median of the slopes between all pairs of observations (the Theil–Sen estimator), which is a price trend that a few wild quotes can't distort. It never stores all the pairs: a million observations have 500 billion, and their median takes under 0.2 s and about 90 MB.

## Using it

In your project, run `stet add PATH/TO/THIS/FOLDER market/medianslope`. This program is also in demo/main.stet:

```stet
import market/medianslope { Observation, Slopes }

fn main() {
  // Times are in minutes, and prices are in cents.
  quotes = [(0, 10_000), (2, 10_003), (2, 10_004), (5, 100_080), (7, 10_010), (9, 10_014)]
  slopes = Slopes.new(quotes.map(((time, price)) => Observation { time, price }))
  Console.print("{slopes.count()} slopes, {slopes.same_time_pairs()} left out")

  if slopes.median() is some(trend) {
    Console.print("median: {trend}, or about {trend.to_float().to_fixed(2)} cents a minute")
  }

  if slopes.at_rank(slopes.count() - 1) is some(steepest) { Console.print("steepest: {steepest}") }
}
```
```text
14 slopes, 1 left out
median: 55/36, or about 1.53 cents a minute
steepest: 90077/3
```

| Call | What it gives |
|-|-|
| `Slopes.new(observations)` | The slopes of up to 4 billion observations, which may repeat and be in any order. |
| `median(seed = 0)` | The middle slope, or the mean of the middle two. It's none if there are no slopes. |
| `at_rank(rank, seed = 0)` | The slope at that index in sorted order, where 0 is the lowest. It's none outside `0..count()`. |
| `count()` | The number of slopes, one for each pair observed at different times. |
| `same_time_pairs()` | The number of pairs left out because they were observed at the same time. |

Times and prices can be any Ints, in units of your choice. For a Decimal price, pass its `units`. An answer is a `Fraction` in lowest terms. It prints, compares by `==`, and has `to_float()`, and a `numerator` and a positive `denominator` that are `big.Integer`s.

The seed affects only the running time. If someone could craft observations to slow you down, pass a seed that they can't guess.

## How it works

Order the observations by their height above a line of some trial slope. As that slope moves, two of them change places exactly when it crosses their own slope. So a merge sort from one trial's order to the next counts the slopes in between, and can sample or list them as it goes (engine/sweep.stet and engine/inversions.stet).

Each round tries the sample's best guess, learns its exact rank, and then moves to just past the wanted rank, sampling on the way (engine/search.stet). For a million observations, that narrows the range about a thousandfold, so the second or third round lists what's left. The expected time is O(n log n), and the memory is O(n) with any seed.

Times for `Slopes.new` and `median` on one core of an AMD EPYC, where the memory includes the caller's own list:

| Observations | A random walk | With 1% wild quotes | Peak memory |
|-:|-:|-:|-:|
| 1 million | 0.14 s | 0.18 s | 90 MB |
| 10 million | 1.7 s | 2.0 s | 720 MB |
| 50 million | 8.1 s | 11 s | 3.5 GB |

To time it yourself: `stet build bench/main.stet -o tmp/bench && tmp/bench 1000000`.

## What's proved, and what's tested

Proved, for calls that return:
- The slope between two observations is exact, and so is the comparison of two such slopes, for any Ints.
- `median` is none exactly when `count()` is 0, and `at_rank` exactly when the rank is outside `0..count()`.
- `count()` and `same_time_pairs()` add up to the number of pairs. Which pairs go in which is only tested.

Only tested:
- That the answer is the fraction that sorting every slope would give, whatever the seed. Small inputs are compared with a plain version that does just that (plain.tests), with heavy ties and the extreme Ints among them. Answers for a million observations are checked by an independent count (test/million.stet). laws.stet states the rule as a tested claim.
- That a search ends and doesn't panic, even with very poor samples.

Checked at run time:
- After each step, a search holds at most one slope for each observation, or 256 if that's more.
- There are at most 4 billion observations, so that their pairs can be counted in an Int. More than that is a panic.
