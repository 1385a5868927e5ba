# Notes

## Rules that must always hold
1. The slope that I get for a rank, or as the median, is exactly the fraction that sorting every pairwise slope would give.
2. Pairs observed at the same time are left out and counted, and every other pair counts once. Each copy of a repeated observation is an observation of its own, here and in every other rule.
3. The seed never changes my answer, and neither it nor the order of my observations changes their trend line.
4. Memory grows with my observations, and never with their pairs, however unlucky the seed is.
5. No quote is too wild: any time and any price get an exact answer, with no overflow or rounding.
6. A search always ends, even if most of the slopes are equal.
7. At most half of my observations lie strictly above their trend line, and at most half strictly below it.
8. The wild list has every quote whose absolute residual is strictly greater than both multiple × scatter and the floor, once, and no other, however close the call.
9. For a rank, I get every pair that has exactly that slope, once, and no other, and their number is the one that I'm told.

## Other rules
- A line's intercept and scatter are medians over every observation, including those that share a time. Of an even count, each is the mean of the middle two.
- A negative multiple or floor gives none even when the list to screen is empty.
- A fraction that's a whole number prints as `5` and not `5/1`, and its decimal form has no minus sign when every digit is 0.
- Time grows no faster than about n log n, even for crafted quotes. On four cores, fitting and screening a million quotes takes about a second at most, whether they're ordinary, a steady trend, or crafted against the pivots of the slope's search. With any noise, rank and seed, a steady trend, rising or falling, takes at most about twice as long there as the thorough search alone. Quotes that are crafted against a known seed, including the default of 0, take at most a few times as long as with another seed.
