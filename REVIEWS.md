# Reviews

## 2027-01-08, at 63ef937
**No bug found.**

**Tried,** through callers that aren't committed:
- The quick search, since it's only tested. About 11 million ranks of 330,000 markets, with 16 to 2 million quotes, were recounted by checks/recount.stet. The markets mixed bursts, gaps, stairs, ties, near-straight lines and quotes placed to mislead the samples, at the sizes and spans where the packing and the sort change. 11,000 of them ran without AVX-512.
- Every public call, from a program that adds the package, against Python's exact fractions on 12,000 small markets. They had repeats, shared times, and the extreme Ints as times, prices, ranks, seeds, multiples and floors. That covered the pairs' order, the line, the wild list, `to_float` and `to_decimal`, from eight tasks, in three kinds of build.
- Time and memory on 21 awkward markets of a million quotes, such as newest first, the same quotes twice, only two times, a stock split, a zero timestamp and one price at each end of Int. No call took over 0.6 s. Six were also run with 20 million, where no call took over 8 s.

I didn't try more than 20 million quotes, so the limits at 2^30 and 4 billion are untried.

**For the owner to decide.** README.md warns of both, so I don't count them as bugs.
1. **Quotes that are crafted against the default seed take quadratic time.** `median()` took 0.7 s for 100,000 and 57 s for a million, where `median(12345)` took 0.02 s and 0.2 s. The answers were the same. The times were 0, 1, 2 and so on, and the prices were chosen so that, with seed 0, each pivot in the thorough search's first sample was the highest slope left. That won't happen by chance, but it could stall a service that takes strangers' quotes and, like the example, passes no seed. Should the default be safe from that?
2. **Collecting a slope's pairs can use up the memory.** For just 10,000 quotes at one price, `pairs_at_rank(0)` and `iter().list()` took 1.5 GB, so 100,000 would need 150 GB. A pegged market does that to a caller who doesn't look at `count()` first. Is the warning enough?
