# medianslope

A Stet package that finds the exact median of the slopes between all pairs of observations (the Theil–Sen estimator), which is a price trend that a few wild quotes can't distort. It never stores all the pairs: a million observations have 500 billion, and their median usually takes about 15 ms and 17 MB beyond your own list.

## Using it

In your project, run `stet add PATH/TO/THIS/FOLDER market/medianslope`. This program is also in demo/main.stet:

```stet
import market/medianslope { Observation, Slopes }

fn main() {
  // Times are in minutes, and prices are in cents.
  quotes = [(0, 10_000), (2, 10_003), (2, 10_004), (5, 100_080), (7, 10_010), (9, 10_014)]
  slopes = Slopes.new(quotes.map(((time, price)) => Observation { time, price }))
  Console.print("{slopes.count()} slopes, {slopes.same_time_pairs()} left out")

  if slopes.median() is some(trend) {
    Console.print("median: {trend}, or about {trend.to_float().to_fixed(2)} cents a minute")
  }

  if slopes.at_rank(slopes.count() - 1) is some(steepest) { Console.print("steepest: {steepest}") }
}
```
```text
14 slopes, 1 left out
median: 55/36, or about 1.53 cents a minute
steepest: 90077/3
```

| Call | What it gives |
|-|-|
| `Slopes.new(observations)` | The slopes of up to 4 billion observations, which may repeat and be in any order. |
| `median(seed = 0)` | The middle slope, or the mean of the middle two. It's none if there are no slopes. |
| `at_rank(rank, seed = 0)` | The slope at that index in sorted order, where 0 is the lowest. It's none outside `0..count()`. |
| `count()` | The number of slopes, one for each pair observed at different times. |
| `same_time_pairs()` | The number of pairs left out because they were observed at the same time. |

Times and prices can be any Ints, in units of your choice. For a Decimal price, pass its `units`. An answer is a `Fraction` in lowest terms. It prints, compares by `==`, and has `to_float()`, and a `numerator` and a positive `denominator` that are `big.Integer`s.

The seed affects only the running time. If someone could craft observations to slow you down, pass a seed that they can't guess. They can then at worst use up the quick search's few tries, and force the thorough one (see below).

A call on more than a few thousand observations uses any idle cores. Set `STET_CORES=1` to keep a program to one.

## How it works

Order the observations by their height above a line of some trial slope. As that slope moves, two of them change places exactly when it crosses their own slope. So the pairs that a merge sort reverses are the slopes that lie below the trial, or between two trials. There are two searches, which give the same answers.

**The quick search** (engine/quick.stet) is tried first.
1. `Slopes.new` packs each observation into 10 bytes, or 16 if the times span 2^48 units or the prices 2^32 (series.stet). It also takes samples of several sizes (sketch.stet).
2. Random pairs give a first trial slope, and merge sorts of the samples narrow it down (aim.stet).
3. A vector merge sort of all the observations, by 32-bit keys, counts the pairs that it reverses (tilt.stet, ordering.stet and network.stet).
4. The wanted rank is now so near that only neighbors in that order can cross on the way. Comparing them corrects the count, and lists a narrow window of slopes (neighbors.stet and window.stet). Floats settle a pair only if their error bounds allow it, and the answer is chosen from the list by exact arithmetic.

Slopes of 0, which are common, are counted by a sort of the prices.

**The thorough search** (engine/search.stet) works in exact integers throughout, and is 10 to 20 times slower. Each round tries a sample's best guess, learns its exact rank, and then moves to just past the wanted rank, sampling on the way (sweep.stet and inversions.stet). It takes over when:
- the prices span 2^32 units or more, or there are fewer than 16 observations or more than 2^30
- very many slopes are equal or nearly equal to the answer, unless that's 0
- the rank is among the most extreme, or the quick search's guesses keep missing

The expected time is O(n log n), and the memory is O(n) with any seed.

Here are times for `Slopes.new` and `median` of a day's quotes, on a shared Intel Xeon with AVX-512. The memory includes the caller's own list.

| Observations | Four cores | One core | Peak memory | The thorough search alone |
|-:|-:|-:|-:|-:|
| 1 million | 14 ms | 31 ms | 33 MB | 0.2 s |
| 10 million | 0.15 s | 0.5 s | 280 MB | 2.9 s |
| 50 million | 1.1 s | 4 s | 1.4 GB | 14 s |

The three quartiles of 10 instruments with a million quotes each, and 1,000 with 500 to 5,000, take 0.25 s and 51 MB in all. That's 0.6 s on one core, or 0.35 s on four with only AVX2. To time it yourself: `stet build bench/day.stet -o tmp/day && tmp/day > /dev/null`. bench/main.stet times other kinds of market.

## What's proved, and what's tested

Proved, for calls that return:
- The slope between two observations is exact, and so is the comparison of two such slopes, for any Ints.
- `median` is none exactly when `count()` is 0, and `at_rank` exactly when the rank is outside `0..count()`.
- `count()` and `same_time_pairs()` add up to the number of pairs. Which pairs go in which is only tested.

Only tested:
- That the answer is the fraction that sorting every slope would give, whatever the seed. That includes the packing, both merge sorts and the quick search's error bounds. Small inputs are compared with a plain version that does just that (plain.tests), with heavy ties and the extreme Ints among them. The two searches are compared on 10,000 random markets (checks/varied.stet), and answers for a million observations are checked by an independent count (checks/million.stet). laws.stet states the rule as a tested claim.
- That a search ends and doesn't panic, even with very poor samples.

Checked at run time:
- The quick search lists at most two pairs for each observation, and 32,768 more. If it would need more, it tries again or leaves the rank to the thorough search.
- After each step, the thorough search holds at most one slope for each observation, or 256 if that's more.
- There are at most 4 billion observations, so that their pairs can be counted in an Int. More than that is a panic.
