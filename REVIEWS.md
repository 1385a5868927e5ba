# Reviews

## 2027-01-08, at 63ef937
**No bug found.**

**Tried,** through callers that aren't committed:
- The quick search, since it's only tested. About 11 million ranks of 330,000 markets, with 16 to 2 million quotes, were recounted by checks/recount.stet. The markets mixed bursts, gaps, stairs, ties, near-straight lines and quotes placed to mislead the samples, at the sizes and spans where the packing and the sort change. 11,000 of them ran without AVX-512.
- Every public call, from a program that adds the package, against Python's exact fractions on 12,000 small markets. They had repeats, shared times, and the extreme Ints as times, prices, ranks, seeds, multiples and floors. That covered the pairs' order, the line, the wild list, `to_float` and `to_decimal`, from eight tasks, in three kinds of build.
- Time and memory on 21 awkward markets of a million quotes, such as newest first, the same quotes twice, only two times, a stock split, a zero timestamp and one price at each end of Int. No call took over 0.6 s. Six were also run with 20 million, where no call took over 8 s.

I didn't try more than 20 million quotes, so the limits at 2^30 and 4 billion are untried.

**For the owner to decide.** README.md warns of both, so I don't count them as bugs.
1. **Quotes that are crafted against the default seed take quadratic time.** `median()` took 0.7 s for 100,000 and 57 s for a million, where `median(12345)` took 0.02 s and 0.2 s. The answers were the same. The times were 0, 1, 2 and so on, and the prices were chosen so that, with seed 0, each pivot in the thorough search's first sample was the highest slope left. That won't happen by chance, but it could stall a service that takes strangers' quotes and, like the example, passes no seed. Should the default be safe from that?
2. **Collecting a slope's pairs can use up the memory.** For just 10,000 quotes at one price, `pairs_at_rank(0)` and `iter().list()` took 1.5 GB, so 100,000 would need 150 GB. A pegged market does that to a caller who doesn't look at `count()` first. Is the warning enough?

## 2027-01-08, at 1a6b3a4
**One bug, of speed. No wrong answer or panic was found.**

**1. A steady trend with little noise takes nearly 3 s to fit and screen, for a million quotes.**

*Input:* a quote every 30 seconds for about a year, in milliseconds, whose price climbs steadily with a little noise. Nothing in it is wild or crafted against a seed.
```stet
(count, gap, rise, noise) = (1_000_000, 30_000, 800_000, 320)
var rng = random.new(1)
quotes = List.filled_by(count, k => Observation {
  time: k * gap,
  price: 1_000_000 + k * rise / count + rng.below(noise),
})
```
*Right:* NOTES.md says that fitting and screening a million ordinary quotes takes about a second at most. README.md gives 0.2 s for the thorough search alone on a million quotes, and 2.9 s on 10 million.

*Seen:* `Slopes.new`, `trend_line()` and `wild_quotes` took 2.6 to 2.8 s, in three runs of a release on four idle cores. Nearly all of that is the median, and the seed 12345 is about as slow. The answers are right. Here are the times of `Slopes.new` and `median()`, on a machine where bench/main.stet's million ticks take README.md's 15 ms:

| count, gap, rise, noise | Median | Time | With each quote's time added to its price | With more noise |
|-|-|-:|-:|-:|
| 1 million, 30,000, 800,000, 320 | 221133/8292490000 | **2.3 s** | 0.4 s | 0.04 s, at 3,200 |
| 10 million, 3,000, 1,000,000, 4,000 | 635287/19058607000 | **24 s** | 4.1 s | 0.6 s, at 10,000 |

Adding the time just raises every slope by 1, and leaves the work to the thorough search. So these take six times as long as that search does alone.

It isn't one unlucky list. With 10 million quotes 3 s apart in nanoseconds and that rise, 10 of the 12 noises from 3,250 to 6,000, in steps of 250, took 16 to 31 s. One zero timestamp can bring it on too. Take a million quotes 30 s apart in nanoseconds from 1,799,418,600,000,000,000, with a rise of 1,000,000 and a noise of 12,000. Their median took 0.03 s, and 3.1 s once quote 333,333 had the time 0. The few such markets that I tried at 20 and 50 million quotes, or with uneven times, weren't slowed like this.

**Also tried,** through callers that aren't committed, and where the last review didn't look:
- Larger markets. Twelve ranks of six markets, with 50 to 200 million quotes, were recounted by a separate merge sort. They took at most 71 bytes a quote. The limits at 2^30 and 4 billion are still untried, since they don't fit this machine.
- Markets built on lattices, with nearly parallel steps at very different scales, prices that span just under 2^32, and times at the ends of Int. For 32,000 of them, 9 million ranks at the edges of ties were compared with sorting every slope. For 21,000 larger ones, 83,000 ranks were recounted. Another 380, of a million quotes each, were timed and kept within README.md's limits on memory.
- Wasm and JavaScript. On 109 markets, their slopes, floats, lines and counts of pairs and of wild quotes were the same as a native build's. Arm, macOS and Windows are untried, since this toolchain can't build for them.
- Calls that are stopped part way by a limit on CPU time or memory, and then made again. Also calls past a deadline, inside a parallel loop and in a constant, and from Python's threads and forked workers.
- Pairs that outlive their `Slopes`, an iterator that's copied part way or asked past its end, and a multiple whose type has a range.
