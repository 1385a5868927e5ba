# Notes

## Open questions
- **What is the median of an even number of slopes?** SPEC.md doesn't say. It's the exact mean of the middle two, as is usual for the Theil–Sen estimator. Either one alone can be asked for by its rank.
- **What are times and prices?** SPEC.md doesn't say. Both are Ints, in units that the caller chooses, since an exact fraction needs exact inputs.

## Rules that must always hold
1. The slope that I get for a rank, or as the median, is exactly the fraction that sorting every pairwise slope would give.
2. Pairs observed at the same time are left out and counted, and every other pair counts once.
3. The seed never changes my answer.
4. Memory grows with my observations, and never with their pairs, however unlucky the seed is.
5. No quote is too wild: any time and any price get an exact answer, with no overflow or rounding.
6. A search always ends, even if most of the slopes are equal.

## Other rules
- A repeated observation counts each time: its pairs with other times all give slopes, and its pair with its own copy is left out as a same-time pair.
- A fraction that's a whole number prints without a denominator, as `5` and not `5/1`.
