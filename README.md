# medianslope

This Stet package finds a price trend that a few wild quotes can't distort. It takes the slope between every pair of your observations, and gives their exact median, which is known as the Theil–Sen estimator. It also gives the slope of any other rank, the pairs behind a slope, the trend line, and the wild quotes that stand off that line.

It never stores all the pairs. A million observations have 500 billion, and their median usually takes about 15 ms and 17 MB beyond your own list.

## Finding a trend and its wild quotes

In your project, run `stet add PATH/TO/THIS/FOLDER market/medianslope`. Then give your observations to `Slopes.new`, and ask for what you need. This program is also in demo/main.stet.

```stet
import market/medianslope { Observation, Slopes }

type Multiple = Decimal(2)

fn main() {
  // Times are in minutes, and prices are in cents.
  quotes = [(0, 10_000), (2, 10_003), (2, 10_004), (5, 100_080), (7, 10_010), (9, 10_014)]
  observations = quotes.map(((time, price)) => Observation { time, price })
  slopes = Slopes.new(observations)
  Console.print("{slopes.count()} slopes, {slopes.same_time_pairs()} left out")

  if slopes.median() is some(trend) {
    Console.print("median: {trend}, or about {trend.to_float().to_fixed(2)} cents a minute")
  }

  top = slopes.count() - 1
  if slopes.at_rank(top) is some(steepest) { Console.print("steepest: {steepest}") }
  if slopes.pairs_at_rank(top) is some(pairs) {
    Console.print("behind it: {pairs.count().with_noun("pair", "pairs")}")
    for pair in pairs.iter() {
      (a, b) = (pair.earlier, pair.later)
      Console.print("from {a.price} at minute {a.time} to {b.price} at minute {b.time}")
    }
  }

  line = slopes.trend_line() else return
  fair_price = line.price_at(10).to_decimal(2) else panic("2 places are allowed")
  Console.print("fair price at minute 10: {fair_price} cents")

  wild = line.wild_quotes(observations, Multiple(4.5)) else panic("the multiple isn't negative")
  for quote in wild {
    off = quote.residual.to_decimal(2) else panic("2 places are allowed")
    Console.print("wild: quote {quote.position}, at minute {quote.observation.time}, is {off} off")
  }
}
```

It prints this:

```text
14 slopes, 1 left out
median: 55/36, or about 1.53 cents a minute
steepest: 90077/3
behind it: 1 pair
from 10003 at minute 2 to 100080 at minute 5
fair price at minute 10: 10015.40 cents
wild: quote 3, at minute 5, is 90072.24 off
```

Times and prices can be any Ints, in units of your choice. For a Decimal price, pass its `units`. A seed affects only the running time, and you needn't keep it secret.

## What's proved, and what's only tested

The package has two ways to find a slope. It tries the **quick search** first. If that doesn't suit your observations or gives up, the **thorough search** takes over, and is 10 to 30 times slower.

**Most slopes come from the quick search, which is only tested.** The counts and the thorough search are proved. The pairs, the trend line and the wild quotes are proved right for the slope that was found, so a wrong slope would make them wrong too.

These are **proved** for any observations and any seed, as long as the call ends without a panic. laws.stet states the main ones.
- The numbers of slopes and of same-time pairs are right, and each call on a `Slopes` or a `TrendLine` gives none exactly when the tables below say so.
- `median` and `at_rank` give the fraction that sorting every slope would give, **provided that the quick search was right or gave up.** It isn't used on fewer than 16 observations, or on prices that span 2^32 units or more, so there the proof needs no such condition.
- An answer is in lowest terms, with a positive denominator, and `==` compares its value.
- `pairs_at_rank` gives every pair with the slope that `at_rank` gives, once, and no other, in the stated order. Their count is the number that you go through, and the number of ranks with that slope.
- The line has the slope that `median` gives. Its intercept, scatter, prices, changes and residuals are exact. At most half of your observations lie strictly above it, and at most half strictly below.
- The wild list has every wild quote once, and no other, with the right details and in the stated order. That's proved for a multiple with 9 decimal places, and tested with 0, 2 and 18.
- The seed can't change a slope or the line, and nor can the order of your observations change the line, unless the quick search is wrong.

The thorough search is also proved to end without a panic, short of running out of stack or memory, and to hold at most one slope for each observation after each step, or 256 if that's more. Packing the observations, making a fraction, and finding a slope's pairs are proved to end without a panic too.

These are **only tested**:
- The quick search gives the right slope, and neither it nor the samples that `Slopes.new` takes for it hang or panic. Its answers are compared with sorting every slope, with the thorough search and with a separate recount, on over 10,000 markets and on up to a million quotes. Of its parts, only the formulas that allow for rounding to 32-bit floats are proved.
- Fitting and screening end and don't panic.
- A fraction's printed form, its `to_float()` and the digits of its `to_decimal` are right.
- Calls keep to the limits on memory below, and their time grows no faster than about n log n. Steady trends and quotes that are crafted against a seed have tests of their own. Crafting against the trend line was only timed by hand.

The quick search's limits on its lists and its sort keys are checked on every call. If it would list too many pairs it tries again or gives up, and a key that broke its limit would be a panic.

## The calls

| Call | What it gives |
|-|-|
| `Slopes.new(observations)` | The slopes of up to 4 billion observations, which may repeat and be in any order. |
| `median(seed = 0)` | The middle slope, or the mean of the middle two. It's none if there are no slopes. |
| `at_rank(rank, seed = 0)` | The slope at that index in sorted order, where 0 is the lowest. It's none outside `0..count()`. |
| `pairs_at_rank(rank, seed = 0)` | The `SlopePairs` whose slope is exactly the one at that rank. It's none exactly when `at_rank` is. |
| `count()` | The number of slopes, one for each pair observed at different times. |
| `same_time_pairs()` | The number of pairs left out because they were observed at the same time. |
| `trend_line(seed = 0)` | The `TrendLine` of the observations. It's none if there's no median. |

| On a `SlopePairs` | What it gives |
|-|-|
| `count()` | The number of pairs, at once. |
| `iter()` | Each `Pair` in turn, as its `earlier` and `later` observations. They come in order of the earlier one's time, then its price, then the later one's time. |

A repeated observation makes its pairs once for each copy. For the pairs behind the median, ask for the ranks `(count() - 1) / 2` and `count() / 2` of your `Slopes`.

| On a `TrendLine` | What it gives |
|-|-|
| `slope` | The median slope. |
| `intercept` | The median of price − slope × time. |
| `scatter` | The median of the fitted observations' absolute residuals, with no scaling. |
| `price_at(time)` | intercept + slope × time, for any time. |
| `change_over(span)` | slope × span, such as the trend per hour. The span may be negative. |
| `residual(observation)` | Its price less the line's price at its time, whether or not it was fitted. |
| `wild_quotes(observations, multiple, floor = 0)` | The quotes of any list whose absolute residual is strictly greater than both multiple × scatter and the floor, with the farthest first and ties by position. It's none if the multiple or the floor is negative. |

A `WildQuote` has its `position` in the list that you screened, counting from 0, its `observation` and its signed `residual`. The multiple is taken exactly, from a Decimal type of your own with as many places as you need. The floor is in units of price.

An answer is a `Fraction` in lowest terms. It prints, compares by `==`, and has `to_float()`, and a `numerator` and a positive `denominator` that are `big.Integer`s. For a report, `to_decimal(places)` rounds it to the nearest, with a tie going to the even digit. That's none unless `places` is from 0 to 100.

## Limits and warnings

**One straight line screens a wandering price poorly.** On 20 random walks of 50,000 quotes, a multiple of 4.5 found every planted error of 2% or more, but only 26% of those of 0.5%. On 7 of the walks it also flagged good quotes.

**Give a floor for a pegged market.** Its scatter is 0, so without one every one-tick move is wild.

**Look at `count()` before you go through a slope's pairs,** or collect them with `iter().list()`. Each is made only when you come to it, but a million quotes at a flat price have 500 billion with one slope.

**More than 4 billion observations is a panic,** since their pairs couldn't be counted in an Int.

**Memory grows with the observations.** Including your own list, the peak is at most 110 bytes for each and 16 MB more. It's 130 bytes with the pairs behind a slope, and 220 with a line and a wild list of up to half of the quotes.

**A call on more than a few thousand observations uses any idle cores.** Set `STET_CORES=1` to keep a program to one.

**Someone who crafts your observations can slow a call,** though no way is known for them to stall it. Forcing the thorough search makes it up to about 30 times slower, and each other known trick costs a few times more. The costs can add up, and each grows no faster than about n log n. These times are for a million quotes.

| What they do | What it costs | Does a secret seed stop it? |
|-|-|-|
| They force the thorough search, as one very wild quote does. | 0.1 to 0.5 s, in place of 15 ms | No |
| They spoil the random choices by which that search selects from a sample of slopes. | 0.4 s, in place of 0.25 s | Yes |
| They spoil its first samples. | 0.9 s, in place of 0.2 s | Yes |
| They spoil the choices in the trend line's medians, which ignore the seed. | 1.7 s to fit and screen, in place of 0.5 s, and perhaps 3 s at worst | No |

## How it works

Order the observations by their height above a line of some trial slope. As that slope moves, two of them change places exactly when it crosses their own. So the pairs that a merge sort reverses are the slopes that lie below the trial.

**The quick search** aims a trial slope from samples, and counts the slopes below it with one vector merge sort. It then lists a narrow window of slopes around the wanted rank. Floats settle a pair only if their error bounds allow it, and exact arithmetic chooses the answer. It leaves these to the thorough search:
- The prices span 2^32 units or more, or there are fewer than 16 observations or more than 2^30.
- Very many slopes are equal or nearly equal to the answer, unless that's 0.
- The rank is among the most extreme, or the guesses have kept missing for about as long as the thorough search would take.

**The thorough search** works in exact integers. Each round tries a sample's best guess, learns its exact rank, and samples the narrower range that's left. If its random choices keep missing, it sorts the sample or draws from a hash of the observations, which nobody can steer.

**The pairs behind a slope** lie on lines of that slope, which one exact sort brings together. **The trend line** puts every residual over one denominator, and works in big integers.

| Files in engine/ | What they belong to |
|-|-|
| quick, approach, budget, aim, sketch, tilt, ordering, network, neighbors, window | The quick search, which starts in quick.stet |
| search, sweep, ruler, inversions, sampler | The thorough search, which starts in search.stet |
| slope_pairs | The pairs behind a slope, which borrow the thorough search's sort |
| trend, middle | The trend line and the wild quotes |
| selection | The quickselect that the thorough search and the trend line share |
| series, slope, span, fraction, divisors | The observations, slopes and answers that all of those work with |
| ranks, counting | The terms and lemmas that claims use, which aren't compiled |

| Folder | What it's for |
|-|-|
| The top | It has medianslope.stet, which callers import, laws.stet, and the tests against a plain version that sorts every slope. |
| engine/ | It has the code behind the calls, and its tests. |
| proofs/ and engine/proofs/ | They have the lemmas for laws.stet and for the engine. proofs/found/ has the proofs that `stet prove` saved. |
| checks/ | It has the programs that check large inputs, time and memory, and their helpers. checks/inputs/ makes up quotes for them. |
| test/ | It has the scripts that run those checks, under `stet test --scripts`. |
| slow/ | It has a longer check, which you run by hand. |
| bench/ | It has the benchmarks, and the markets that they share with the checks. |
| demo/ | It has the example above. |

## Timings

These are for a day's quotes, on a shared Intel Xeon with AVX-512. They include `Slopes.new`, and the memory includes your own list.

| Job | Observations | Four cores | One core | Peak memory |
|-|-:|-:|-:|-:|
| The median | 1 million | 14 ms | 31 ms | 33 MB |
| The median | 10 million | 0.15 s | 0.5 s | 280 MB |
| The median | 50 million | 1.1 s | 4 s | 1.4 GB |
| Fitting and screening | 1 million | 0.2 s | 0.25 s | 130 MB |
| Fitting and screening | 50 million | 10 s | 16 s | 7 GB |

The thorough search alone takes 0.2 s, 2.9 s and 14 s for those three medians. A steady trend of 100,000 quotes or more takes at most about twice as long as that search on four cores, and three times on one. The pairs behind a slope take 0.1 to 0.6 s to find for a million observations, and about 6 ns each to go through. If all of a million quotes are wild, fitting and screening take about 0.5 s and 320 MB.

To time it yourself, run `stet build bench/main.stet -o tmp/bench && tmp/bench`.
