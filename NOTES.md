# Notes

## Rules that must always hold
1. Every reading is in exactly one segment, and the segments are in order.
2. There are never more segments than the budget, and nothing is merged while there's room.
3. Every reading is between its segment's low and high, and within the error bound of its level.
4. Every merge joins the neighbors with the smallest combined spread, and the oldest such pair if there's a tie.
5. Every step keeps its exact position, as long as the budget has a segment for each plateau, and every step is larger than the noise of the noisiest plateau. A step is the distance between the two readings where plateaus meet, and a plateau's noise is the distance from its least reading to its greatest. With two segments for each plateau, less one, each step that's larger than that noise keeps its position, however small the others are.
6. When I ask where the series crossed a level, no crossing is left out, and each place that I'm given has one.
7. Where the segments show a crossing's position and direction, I'm given both. Otherwise the place is no wider than one segment and its edges.
8. A summary that this version or an earlier one saved reads back as it was, by the same call, and takes more readings.
9. Adding readings never takes memory for more segments than the budget, or four if that's more, and takes none once the budget is reached, even after a restart.
10. A segment's total, where it's known, is exactly the sum of its readings. An earlier version saved no totals, so a segment from it has one only if that's settled: it has two readings, or its low equals its high. Otherwise its total is unknown, and so is that of any segment that it's merged into. Every other total is known.
11. Whatever I ask about a stretch, the true answer is within the bounds that I'm given.
12. No narrower bounds would be true of every series that fits the segments. A series fits if each segment's readings, in any order, have its low as their least, its high as their greatest, and its total if that's known. The mean's bounds are whole numbers: the total's, divided by the length and rounded outward.
13. A held reading counts in full, as that many readings: in the count, in totals, in crossings and in whatever I ask about a stretch. It leaves my summary just as adding each of them would, so a length of 0 records nothing.
14. A call that's refused leaves my summary as it was. A held reading is refused only if its length is negative, or would take the count past 9223372036854775807.
15. The time to record a held reading grows no faster than the budget, whatever the summary holds, and doesn't keep growing with its length.
16. If my program must not panic, and gives a valid budget, the package doesn't stop its release, and my program needs no claims of its own.

## Other rules
- The newest segment can be merged as soon as it arrives.
- Where two neighboring segments each reach both sides of a level, a crossing at their shared edge belongs to the older one's `within`.
- `==` compares segments as they're saved. One from an earlier version's save has no recorded total, so it doesn't equal one that's built from the same readings, even if `total()` gives the same for both.
- A saved segment that has no total is taken for an earlier version's, even if others beside it have theirs.
