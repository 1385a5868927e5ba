# medianslope

A Stet package that finds the exact median of the slopes between all pairs of observations (the Theil–Sen estimator), which is a price trend that a few wild quotes can't distort. It never stores all the pairs: a million observations have 500 billion, and their median usually takes about 15 ms and 17 MB beyond your own list. It also gives the pairs behind any slope, the trend line, and the wild quotes that stand off it.

## Using it

In your project, run `stet add PATH/TO/THIS/FOLDER market/medianslope`. This program is also in demo/main.stet:

```stet
import market/medianslope { Observation, Slopes }

type Multiple = Decimal(2)

fn main() {
  // Times are in minutes, and prices are in cents.
  quotes = [(0, 10_000), (2, 10_003), (2, 10_004), (5, 100_080), (7, 10_010), (9, 10_014)]
  observations = quotes.map(((time, price)) => Observation { time, price })
  slopes = Slopes.new(observations)
  Console.print("{slopes.count()} slopes, {slopes.same_time_pairs()} left out")

  if slopes.median() is some(trend) {
    Console.print("median: {trend}, or about {trend.to_float().to_fixed(2)} cents a minute")
  }

  top = slopes.count() - 1
  if slopes.at_rank(top) is some(steepest) { Console.print("steepest: {steepest}") }
  if slopes.pairs_at_rank(top) is some(pairs) {
    Console.print("behind it: {pairs.count().with_noun("pair", "pairs")}")
    for pair in pairs.iter() {
      (a, b) = (pair.earlier, pair.later)
      Console.print("from {a.price} at minute {a.time} to {b.price} at minute {b.time}")
    }
  }

  line = slopes.trend_line() else return
  fair_price = line.price_at(10).to_decimal(2) else panic("2 places are allowed")
  Console.print("fair price at minute 10: {fair_price} cents")

  wild = line.wild_quotes(observations, Multiple(4.5)) else panic("the multiple isn't negative")
  for quote in wild {
    off = quote.residual.to_decimal(2) else panic("2 places are allowed")
    Console.print("wild: quote {quote.position}, at minute {quote.observation.time}, is {off} off")
  }
}
```
```text
14 slopes, 1 left out
median: 55/36, or about 1.53 cents a minute
steepest: 90077/3
behind it: 1 pair
from 10003 at minute 2 to 100080 at minute 5
fair price at minute 10: 10015.40 cents
wild: quote 3, at minute 5, is 90072.24 off
```

| Call | What it gives |
|-|-|
| `Slopes.new(observations)` | The slopes of up to 4 billion observations, which may repeat and be in any order. |
| `median(seed = 0)` | The middle slope, or the mean of the middle two. It's none if there are no slopes. |
| `at_rank(rank, seed = 0)` | The slope at that index in sorted order, where 0 is the lowest. It's none outside `0..count()`. |
| `pairs_at_rank(rank, seed = 0)` | The `SlopePairs` whose slope is exactly the one at that rank. It's none exactly when `at_rank` is. |
| `count()` | The number of slopes, one for each pair observed at different times. |
| `same_time_pairs()` | The number of pairs left out because they were observed at the same time. |
| `trend_line(seed = 0)` | The `TrendLine` of the observations. It's none if there's no median. |

| On a `SlopePairs` | What it gives |
|-|-|
| `count()` | The number of pairs, at once. |
| `iter()` | Each `Pair` in turn, as its `earlier` and `later` observations. They come in order of the earlier one's time, then its price, then the later one's time. |

A repeated observation makes its pairs once for each copy. For the pairs behind the median, ask for the ranks `(count() - 1) / 2` and `count() / 2` of your `Slopes`. A million quotes at a flat price have 500 billion pairs with one slope, so each pair is made only when you come to it. Look at `count()` before you go through them all, or collect them with `iter().list()`.

| On a `TrendLine` | What it gives |
|-|-|
| `slope` | The median slope. |
| `intercept` | The median of price − slope × time. |
| `scatter` | The median of the fitted observations' absolute residuals, with no scaling. |
| `price_at(time)` | intercept + slope × time, for any time. |
| `change_over(span)` | slope × span, such as the trend per hour. The span may be negative. |
| `residual(observation)` | Its price less the line's price at its time, whether or not it was fitted. |
| `wild_quotes(observations, multiple, floor = 0)` | The quotes of any list whose absolute residual is strictly greater than both multiple × scatter and the floor, farthest first. It's none if the multiple or the floor is negative. |

A `WildQuote` has its `position` in the list that you screened, counting from 0, its `observation` and its signed `residual`. The multiple is taken exactly, from a Decimal type of your own with as many places as you need. The floor is in units of price. Give one for a pegged market, whose scatter is 0, or every one-tick move will be wild.

Times and prices can be any Ints, in units of your choice. For a Decimal price, pass its `units`. An answer is a `Fraction` in lowest terms. It prints, compares by `==`, and has `to_float()`, and a `numerator` and a positive `denominator` that are `big.Integer`s. For a report, `to_decimal(places)` rounds it to the nearest, with a tie going to the even digit. That's none unless `places` is from 0 to 100.

The seed affects only the running time, and you needn't keep it secret. Someone who crafts your observations can slow a call by a few times, though no way is known for them to stall it. These times are for a million:

| What they do | What it costs | Does a secret seed stop it? |
|-|-|-|
| Force the thorough search (see below), as one very wild quote does | 0.1 to 0.5 s, in place of 15 ms | No |
| Spoil that search's pivots | 0.4 s, in place of 0.25 s | Yes |
| Spoil its first samples | 0.9 s, in place of 0.2 s | Yes |
| Spoil the pivots of the trend line's medians, which ignore the seed | 1.7 s to fit and screen, in place of 0.5 s. Their limit on splits allows about 3 s. | No |

Those costs can add up, and each grows no faster than about n log n.

A call on more than a few thousand observations uses any idle cores. Set `STET_CORES=1` to keep a program to one.

## How it works

Order the observations by their height above a line of some trial slope. As that slope moves, two of them change places exactly when it crosses their own slope. So the pairs that a merge sort reverses are the slopes that lie below the trial, or between two trials. There are two searches, which give the same answers.

**The quick search** (engine/quick.stet) is tried first.
1. `Slopes.new` packs each observation into 10 bytes, or 16 if the times span 2^48 units or the prices 2^32 (series.stet). It also takes samples of several sizes (sketch.stet).
2. Random pairs give a first trial slope, and merge sorts of the samples narrow it down (aim.stet).
3. A vector merge sort of all the observations, by 32-bit keys, counts the pairs that it reverses (tilt.stet, ordering.stet and network.stet).
4. The wanted rank is now so near that only neighbors in that order can cross on the way. Comparing them corrects the count, and lists a narrow window of slopes (neighbors.stet and window.stet). Floats settle a pair only if their error bounds allow it, and the answer is chosen from the list by exact arithmetic.

Slopes of 0, which are common, are counted by a sort of the prices.

**The thorough search** (engine/search.stet) works in exact integers throughout, and is 10 to 30 times slower. Each round tries a sample's best guess, learns its exact rank, and then moves to just past the wanted rank, sampling on the way (sweep.stet and inversions.stet). It takes over when:
- the prices span 2^32 units or more, even through one wild quote, or there are fewer than 16 observations or more than 2^30
- very many slopes are equal or nearly equal to the answer, unless that's 0
- the rank is among the most extreme, or the quick search's guesses keep missing

The quick search starts nothing new once it has cost about as much as the thorough one would. So on four cores, a steady trend of 100,000 quotes or more takes at most about twice as long as the thorough search alone, however little noise it has. On one core that's about three times.

The thorough search selects from a sample by a quickselect, which sorts what's left if its pivots keep missing (selection.stet). It seldom needs a fourth round, and from then on its draws come from a SHA-256 hash of the observations, so that nobody can choose observations to suit them.

The expected time is O(n log n), and the memory is O(n) with any seed.

Here are times for `Slopes.new` and `median` of a day's quotes, on a shared Intel Xeon with AVX-512. The memory includes the caller's own list.

| Observations | Four cores | One core | Peak memory | The thorough search alone |
|-:|-:|-:|-:|-:|
| 1 million | 14 ms | 31 ms | 33 MB | 0.2 s |
| 10 million | 0.15 s | 0.5 s | 280 MB | 2.9 s |
| 50 million | 1.1 s | 4 s | 1.4 GB | 14 s |

The three quartiles of 10 instruments with a million quotes each, and 1,000 with 500 to 5,000, take 0.25 s and 51 MB in all. That's 0.6 s on one core, or 0.35 s on four with only AVX2. To time it yourself: `stet build bench/day.stet -o tmp/day && tmp/day > /dev/null`. bench/main.stet times other kinds of market.

**The pairs behind a slope** (engine/fans.stet) are those that lie on one line of that slope. One exact sort by height puts each line's observations together, and each observation then notes where the later ones on its line are. After the slope, that takes O(n log n) time and O(n) memory, however many pairs there are, and going through them takes about 6 ns a pair. For the middle rank of a million observations, the whole call takes 0.1 to 0.6 s, depending on the market, and for 50 million it takes 7 to 40 s and up to 5 GB. bench/pairs.stet times it.

**The trend line** (engine/trend.stet) puts every residual over one denominator, so it works in big integers and never in floats. Its two medians come from a quickselect, which sorts what's left if its pivots keep missing (middle.stet). After the slope, fitting and screening take O(n log n) time at worst. Here they are for a day's quotes, with `Slopes.new` and a multiple of 4.5:

| Observations | Four cores | One core | Peak memory |
|-:|-:|-:|-:|
| 1 million | 0.2 s | 0.25 s | 130 MB |
| 50 million | 10 s | 16 s | 7 GB |

Each wild quote costs more, since its residual is put in lowest terms. If all of the million are wild, it takes about 0.5 s and 320 MB. bench/screen.stet times other markets.

## What's proved, and what's tested

In short, the counts and the thorough search are proved. The quick search, which gives most slopes, is only tested. The pairs, the trend line and the wild quotes are proved right for the slope that was found, so a wrong slope would make them wrong too.

**Proved,** for any observations and any seed, as long as the call ends without a panic. laws.stet states these about your own list, and the lemmas are in proofs/ and engine/proofs/.
- `count()` is the number of pairs at different times, and `same_time_pairs()` the number of the rest.
- `median` is none exactly when there are no slopes, and `at_rank` exactly when the rank is outside `0..count()`.
- With fewer than 16 observations, or prices that span 2^32 units or more, the quick search isn't used. Then `median` and `at_rank` give the fraction that sorting every slope would give.
- They give it for any other observations too, **provided that the quick search gave the right slopes or gave up.** That condition is only tested. The packing, the thorough search, the fractions and the mean of the middle two are all proved.
- Only one fraction is the right answer, so the seed can't change an answer unless the quick search is wrong.
- An answer is in lowest terms, with a positive denominator, and `==` compares its value.

These are proved for the slope that was found, in laws.stet, engine/fans.stet and engine/trend.stet:
- `pairs_at_rank` is none exactly when the rank is outside `0..count()`. Going through it gives every pair whose slope is exactly what `at_rank` gives for that rank and seed, once, and no other, in the stated order.
- The pairs' `count()` is the number that you get by going through them, and the number of ranks that have that slope.
- There's no trend line exactly when there are no slopes. Its slope is what `median` gives, and its intercept and scatter are the exact medians for that slope.
- At most half of your observations lie strictly above their line, and at most half strictly below it.
- `price_at`, `change_over` and `residual` are exact.
- The wild list has every quote that's farther from the line than both multiple × scatter and the floor, once, and no other. Each has the right position, observation and residual, the farthest comes first, and ties go by position. It's none exactly when the multiple or the floor is negative. That's proved for a multiple whose Decimal type has 9 places. Types with 0, 2 and 18 places are tested.
- Only one line is right for your observations, in any order. So neither the seed nor the order can change the line **unless the quick search gives a wrong slope.**

These parts are also proved to end without an overflow or any other panic, short of running out of stack or memory: the packing, the thorough search, making the fraction, and finding and counting a slope's pairs. Taking the next pair never panics. After each step, the thorough search holds at most one slope for each observation, or 256 if that's more.

How soon a call ends isn't proved. When the thorough search selects from a sample, the parts that it splits are proved to add up to at most 17 times the sample, for any slopes and any seed. The time of the sort that may follow, and the number of rounds, are only tested.

One piece of the quick search is proved: the formulas for its margins cover every rounding to 32-bit floats, compared with the same formulas in 64-bit ones (engine/proofs/neighbors.stet). The bounds that go into those formulas, and the code that uses the margins, are only tested.

**Only tested:**
- That the quick search is right: its vector merge sort, its count of the slopes of 0, its error bounds and its windows. laws.stet states the rule as a tested claim.
  - Small inputs are compared with a plain version that sorts every slope (plain.tests), with heavy ties and the extreme Ints among them.
  - The error bounds and the windows are compared with exact arithmetic, on pairs that are placed at their edges (tilt.tests, neighbors.tests and window.tests).
  - On 10,000 random markets the two searches are compared, and answers are recounted from the observations (checks/varied.stet). So are answers for a million observations (checks/million.stet). Both run with and without AVX-512, and on one core as well as all.
  - On 1,500 markets with stairs, sawteeth and other patterns, 200 ranks of each are compared with sorting every slope (checks/patterned.stet).
- That the quick search, and the samples that `Slopes.new` takes for it, end and don't panic.
- That fitting and screening end and don't panic. Their answers are also compared with the plain version's, and checked for a million quotes of nine kinds (checks/screened.stet).
- The pairs behind a slope are also compared with the plain version's, and checked and recounted for a million quotes of nine kinds (checks/paired.stet).
- The memory of whole calls. For nine kinds of market, at 100,000 and at 2 million observations, the peak is at most 110 bytes for each and 16 MB more, including your own list (checks/memory.stet). With a line, and a wild list of up to half of the quotes, it's at most 220 bytes for each, at 100,000 and at a million (checks/screened.stet). With the pairs behind a slope, it's at most 130, at those two sizes (checks/paired.stet).
- The running time. The work of `Slopes.new` is counted at half a million and at 4 million observations, and may grow no faster than n log n (test/growth.sh). The same goes for fitting and screening, and for finding a slope's pairs, apart from finding the slope, at 16,000 and half a million (test/growth-screened.sh and test/growth-paired.sh). The quick search has to answer most of what it's asked, even where its sorts count roughly (checks/blurred.stet).
- The time of `median` and `at_rank`. On one core, steady trends of a million quotes, with any noise, rank and seed, may take at most four times as long as the thorough search (checks/trends.stet, and checks/steady.stet for some known ones). test/trends.sh tries 80, and slow/trends.sh, which you have to run by hand, a thousand more. Up to a million quotes that are crafted against a seed's pivots may take three times as long as with another seed (checks/crafted.stet). Those that are crafted against its samples may take seven rounds (search.tests). Crafting against the trend line's pivots was only timed by hand.
- How a fraction prints, `to_float()`, and the digits that `to_decimal` writes.

**Checked at run time:**
- The quick search lists at most two pairs for each observation, and 32,768 more. If it would need more, it tries again or leaves the rank to the thorough search.
- The quick search's keys drop no more bits than its margins allow for, and a band that it sorts again has shorter keys than before, so that the sort ends. Either failure would be a panic.
- There are at most 4 billion observations, so that their pairs can be counted in an Int. More than that is a panic.
