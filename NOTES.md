# Notes

## Open questions
1. **Must a steady trend keep within twice the time of its raised copy when that copy is quick too?** The raised copy has each quote's time added to its price. Usually its prices then span 2^32 or more, and it takes the thorough search's time, which I took to be the yardstick. If the times span less, the quick search may answer for the copy and not for the trend, as at a rank in the lowest 1% of a falling trend. A million quotes then take 0.3 s against 0.03 s, as they always have.

## Rules that must always hold
1. The slope that I get for a rank, or as the median, is exactly the fraction that sorting every pairwise slope would give.
2. Pairs observed at the same time are left out and counted, and every other pair counts once.
3. The seed never changes my answer, and neither it nor the order of my observations changes their trend line.
4. Memory grows with my observations, and never with their pairs, however unlucky the seed is.
5. No quote is too wild: any time and any price get an exact answer, with no overflow or rounding.
6. A search always ends, even if most of the slopes are equal.
7. At most half of my observations lie strictly above their trend line, and at most half strictly below it.
8. The wild list has every quote whose absolute residual is strictly greater than both multiple × scatter and the floor, once, and no other, however close the call.
9. For a rank, I get every pair that has exactly that slope, once, and no other, and their number is the one that I'm told.

## Other rules
- Times and prices are whole numbers, and the median of an even count is always the mean of the middle two.
- A repeated observation counts each time: its pairs with other times all give slopes, and its pair with its own copy is left out as a same-time pair.
- A rank has no pairs exactly when it has no slope, and ranks that have the same slope have the same pairs.
- A pair has its earlier observation first. Pairs come in order of the earlier one's time, then its price, then the later one's time, so the copies of a repeated pair come together.
- In the medians that give a line's intercept and scatter, every observation counts once, including repeats and those that share a time.
- The wild list has the largest absolute residual first, and ties go by position. Each copy of a repeat is listed.
- A negative multiple or floor gives none, even for an empty list.
- A fraction that's a whole number prints without a denominator, as `5` and not `5/1`.
- A fraction can be written with 0 to 100 decimal places. A tie goes to the even digit, and there's no minus sign when every digit is 0.
- Fitting and screening a million ordinary quotes takes about a second at most, and grows no faster than n log n. That includes a steady trend with any noise, and quotes that are crafted against the pivots of the slope's search.
- For any noise, rank and seed, a steady trend, rising or falling, takes at most about twice as long on four cores as the same quotes with their times added to their prices (but see question 1).
- Quotes that are crafted against a known seed, including the default of 0, take at most a few times as long as with another seed, and their time grows no faster than about n log n. README.md says what each known kind of crafting costs.
